# Notes

## Open questions
- **Is it all right that any member, and not just a setter, can now probe a climber's ability?** The
  owner accepts that a climber might guess a flag from her advice. But whether a fall raises a flag
  depends on the ability of whoever fell, so someone with made-up accounts could narrow that down by
  watching her own warm-up. Here rule 7 is taken to allow that, and README.md warns of it.

## Rules that must always hold
1. A fall says nothing about the moves above it, either about me or about those moves.
2. I'm never offered a hard climb before I've warmed up.
3. I'm never offered a climb beyond my limits on attempts.
4. A removed climb is never offered again, and what it taught about me and its moves is kept.
5. A fall that's put down to tiredness never lowers my abilities.
6. However often I fall off a move, the setters' figures count me once.
7. Nobody else can see or change my record, and only setters can change the wall.
8. A report from my first session never raises or clears a flag.
9. A slip never costs me more than 30 points.
10. The gym never loses its last head setter.
11. I'm never offered a climb that I'm passing on, any move in a sore style, or a hard move in an
    easing one.
12. A fall in a sore style never lowers my abilities, and never raises or clears that move's flag.
13. Once I top my project, it's no longer my project, unless I name it again.
14. Naming or dropping a project never changes my abilities or my session.
15. While I'm cold, or easing in its style, I'm never offered a flagged move that's rated over 100.
16. One attempt never raises an ability by more than 120 points.
17. Holding moves never ends my easing in less than 12 hours.

## Other rules
The owner has decided these:
- Anyone may join, and writes have no rate limit.
- The setters' report may show counts at once, and flags that depend on abilities. It never shows a
  climber's name, an ability or an exact figure that's worked out from one. So rule 7 allows that a
  setter who watches the counts can see that someone has just reached a move or fallen off it.
- A climber has two limits on attempts, one for the session and one for each climb. Every attempt
  counts, and past a limit not even an easy climb is offered.
- Hard is measured against her own ability, except that a flagged move is hard for everyone. A move of
  100 or less is never hard, even if it's flagged, or she's a cold climber of level 0.
- Abilities that were saved before rule 16 stay as they are.
- Rule 7 allows that a climber might guess a flag from her advice.
- A move has one style, the one that decides it.
- Her passes and her sore or easing styles are part of her record, so rule 7 covers them. Setting or
  lifting one isn't an attempt, and never starts or prolongs a session.
- Her project is part of her record too. Naming or dropping it isn't an attempt either.
- The rules that must always hold outrank her project. While one of them rules it out, she gets the
  usual advice, with no word of why, and it's still her project.
- A removed climb can stay or become her project, though it's never offered.

The rest:
- An attempt is recorded even if it goes against the advice or her limits, and any move that she
  holds counts toward the warm-up, even on a hard climb that she chose herself.
- A session takes 1,000 reports, and then refuses them with 409 `session_full` until it ends.
- An attempt is timed from when it's reported, so she should report each one as she comes off.
- A removed climb takes reports for another hour, and then refuses them with 409.
- A blank name gets 400 for `name`. Unicode's other spaces and line breaks count as blank, even
  those with no width. Any other name is kept as sent, and so is a blank one that's already saved.
- A climb can't be edited. To change a rating, remove the climb and add it again.
- Her starting level is given once, and is trusted until her results correct it. New limits apply
  at once, even in the middle of a session.
- While the server's clock is behind her last attempt, no rest counts. Up to a minute behind, it's as if
  no time had passed. Any further, and she's taken to be cold, until it's within that minute or she
  reports again.
- Passes and sore styles go by that clock too, so setting it back makes them last longer, and can
  bring back one whose time had run out, or the 12 hours of easing that follow her 12 moves. One that
  was lifted stays ended, and once she has held those moves, the style doesn't go back to being sore.
- An easing that an earlier version ended by 12 moves stays ended, whatever the clock says.
- A pass that's sent again starts its time afresh. A repeat under the same `Idempotency-Key` doesn't,
  for a pass or a sore style, and gets the lists as they are now.
- A removed climb can't be passed on, even in the hour when it still takes reports.
- Every move that she holds in an easing style counts toward its 12, even a hard one, one below a
  fall, or one that she has held before.
- Naming a project doesn't lift her pass on it, and passing on it doesn't drop it.
- A project that isn't hard for her is offered even before she's warm.
- Naming or dropping a project isn't done again for a repeat under the same `Idempotency-Key`, which
  gets her project as it is now.
- Only a `second_chance` needs a `top_percent` of 10. A `warm_up` or a `challenge` may have less.
- Of two climbs that suit her equally, the older is offered.
- A move's tally counts what happened the first time that each climber reached it.
- A move is flagged once it has stopped at least 3 climbers, and the excess over what was expected
  is at least 15% of those who reached it and 3 standard deviations. All three leave out those who
  first reached it in their first session, or while its style was sore for them.
- A tally that was saved before first sessions were left out keeps its counts and flag, and all of it
  still counts. A climber whose record had an attempt by then is past her first session.
- A climber who deletes her account stays in the counts and flags. If she rejoins, she counts again,
  and has another first session.
- A head setter can't be demoted.
- A deleted record can stay in the server's files for a day.
