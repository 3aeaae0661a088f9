# Notes

## Open questions
- **What does the limit on attempts count?** The spec could mean a session or one climb, and all
  attempts or only hard ones. A climber has both limits, every attempt counts, and past a limit
  not even an easy climb is offered. That keeps the spec's promise under each reading.
- **What is a hard climb, and when is a warm-up complete?** The spec doesn't say. Hard is measured
  against the climber's own abilities, and a warm-up is a number of moves held. The numbers are
  guesses that a coach should look over.
- **Can one move have several styles?** Here it has one, the style that decides it, so that a fall
  points at one weakness.

## Rules that must always hold
1. A fall says nothing about the moves above it, either about me or about those moves.
2. I'm never offered a hard climb before I've warmed up.
3. I'm never offered a climb beyond my limits on attempts.
4. A removed climb is never offered again, and what it taught about me and its moves is kept.
5. A fall that's put down to tiredness never lowers my abilities.
6. However often I fall off a move, the setters' figures count me once.
7. Nobody else can see or change my record, and only setters can change the wall.
