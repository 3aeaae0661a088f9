# Notes

## Rules that must always hold
The top of src/main.stet says what enforces each of these, under the same number.

1. A fall says nothing about the moves above it, either about me or about those moves.
2. I'm never offered a hard move before I've warmed up, or while I'm easing in its style. A flagged
   move that's rated over 100 is hard, however strong I am.
3. I'm never offered a climb that I'm passing on, or any move in a sore style.
4. I'm never offered a climb beyond my limits on attempts.
5. A removed climb is never offered again, and what it taught about me and its moves is kept.
6. A fall never lowers my abilities if it's put down to tiredness or its style is sore, and a slip
   never costs me more than 30 points.
7. One attempt never raises an ability by more than 120 points.
8. Holding moves never ends my easing in less than 12 hours.
9. Once I top my project, it's no longer my project, unless I name it again.
10. Setting or lifting a project, a pass or a sore style isn't an attempt. It never changes my
    abilities, and never starts, prolongs or changes a session.
11. However often I fall off a move, the setters' figures count me once.
12. I never raise or clear a move's flag in my first session, or while its style is sore.
13. Nobody else can see or change my record, and only setters can change the wall.
14. The gym never loses its last head setter.

## Other rules
These are the ones that neither SPEC.md nor README.md gives.

**Attempts and advice**
- An attempt is recorded even if it goes against the advice or her limits.
- Any move that she holds counts toward her warm-up, and toward the 12 of an easing style. That
  includes a hard one, one below a fall, and one that she has held before.
- An attempt is timed from when it's reported, so she should report each one as she comes off.
- A session that has 1,000 reports refuses more with 409 `session_full`, until it ends.
- Her starting level is given once, and is trusted until her results correct it.
- New limits apply at once, even in the middle of a session.
- Of two climbs that suit her equally, the older is offered.
- Naming a project doesn't lift her pass on it.
- A pass that's sent again starts its time afresh, unless it repeats an `Idempotency-Key`.

**The wall**
- A move has one style, the one that decides it.
- A climb can't be edited. To change a rating, remove the climb and add it again.
- A removed climb takes reports for another hour, and then refuses them with 409. It can't be passed
  on even in that hour.
- A blank name gets 400 for `name`. Unicode's other spaces and line breaks count as blank, even
  those with no width. Any other name is kept as sent.

**Counts and flags**
- A move's tally counts what happened the first time that each climber reached it.
- A move is flagged once it has stopped at least 3 climbers, and the excess over what was expected
  is at least 15% of those who reached it and 3 standard deviations. All three figures leave out the
  climbers whom rule 12 covers.
- The setters' report never shows a climber's name, an ability or an exact figure that's worked out
  from one. The owner accepts that rule 13 allows what can be guessed from counts, flags and advice,
  even by a member with made-up accounts.

**Accounts**
- A head setter can't be demoted.
- A climber who deletes her account stays in the counts and flags. If she rejoins, she counts again,
  and has another first session.
- A deleted record can stay in the server's files for a day.

**The clock**
- While the server's clock is behind her last attempt, no rest counts. If it's over a minute behind,
  she's also taken to be cold, until it's within that minute or she reports again.
- Setting the clock back makes passes and sore styles last longer. It can bring back one whose time
  had run out, or the 12 hours of easing that follow her 12 moves. One that was lifted stays ended,
  and once she has held those moves, the style doesn't go back to being sore.

**Data from earlier versions**
- An easing that has its 12 moves, and no time saved for them, is over whatever the clock says.
- Before first sessions were marked, none was a first. So all of a tally from then counts toward its
  flag, and a climber who had made an attempt by then is past her first session.
