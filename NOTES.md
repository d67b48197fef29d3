# Notes

## Open questions about the spec
- **Can the beat itself give the condition away?** If the conditions are tempos, a researcher may guess one from a timeline. The screen shows no tempo or clock time, but it has to show how the beats are spaced.
- **May a half-finished review be exported?** An export names the conditions, so for now it's refused until every stretch is decided.
- **What do the lab's files look like?** The spec gives no format. README.md describes the CSV that was chosen.
- **How close must two explanations be to compete?** The weights in src/score.stet were set on simulated volunteers, and should be tried on the lab's own recordings.

## Rules that must always hold
1. Each tap matches at most one beat and each beat at most one tap, always in order.
2. Realignment honors every decision that I made earlier.
3. My recorded times never change.
4. I can't see a trial's condition while I review.
5. Every tap and every beat is either in the exported errors or counted as left out.
6. I'm asked about a stretch when it has competing explanations, and only then.
7. A decision that the screen has accepted is never lost.
