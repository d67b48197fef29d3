# Notes

## Open questions about the spec
None.

## Rules that must always hold
1. Each tap matches at most one beat and each beat at most one tap, always in order.
2. Realignment honors every decision that stands. Answers and corrections are both decisions, and the same rules hold for both.
3. My recorded times never change.
4. No screen, notice or refusal shows a participant, a trial's name or a condition, whatever fails.
5. Every tap and every beat is either in the exported errors or counted as left out.
6. I'm asked about a stretch outside the lead-in when it has competing explanations, and only then.
7. The program never pairs a tap by itself that's over 31% of its capped interval from where it's expected.
8. A correction adds just one decision, and a reopening removes just one. `u` puts back exactly the decisions, questions and pairs that I had before it, even after a restart. With another lead-in, it puts back the same decisions, and the questions and pairs follow from them.
9. Looking, or a refused change, alters nothing that's saved or exported.
10. A decision or a reopening that the screen has accepted is never lost, except that if I remove or retime a trial with no standing decision, its reopened decisions and their reopenings are forgotten.
11. No save overwrites decisions that this review hasn't seen.
12. However I reorder my file's rows or add trials, a decision stays with the trial that I made it on, or the program refuses to start.
13. A folder that an older version of the program saved still opens, with the same standing decisions, unless one of them is on a copied trial or could belong to either of two look-alikes (see below).
14. The program never makes a pair of its own, or asks a question, with a beat or a tap of the lead-in. A correction that would use one is refused.
15. The lead-in isn't a decision. It's never saved, it doesn't count as decided or as an excluded stretch, and neither `r` nor `u` removes it.

## Other rules

### The recordings
- Spaces around a cell are ignored.
- A file is refused if it repeats one of the five columns, or if a trial has fewer than two beats, or two at the same time, since it then has no tempo. A trial may have no taps.
- A trial is the rows that share a participant, a trial and a condition.
- A time may be from -4e12 to 4e12 ms. Times are exported as they were written. For everything else, including errors, each is rounded to the nearest microsecond, and a tie to the even one. Taps in the same microsecond keep the order of their rows.
- Trials may be added between sessions, which may change the numbers on the screen.
- Saved decisions round a time of over 15 digits by way of a float, so two trials that aren't copies can be *look-alikes* to them. A folder is refused, and left alone, if one of its standing decisions could belong to either. Adding or removing a decided trial's look-alike can cause that refusal too, as can reordering its taps that share a microsecond, and then putting the file back mends it.

### Aligning and asking
- The cap on an interval goes by the recorded lengths of those next to it, wherever it lies. For a tap before the first beat or after the last, the nearest interval stands in, and is capped too.
- "Nearest" takes the earlier on a tie.
- Disputed pairs that are more than three beats apart, with none between them, are separate questions.
- Two close rivals with no settled pair between them may be asked about one at a time, so an answer can raise a question beside it, as well as settle one.
- A rival that reaches across a stretch that was chosen to have no pairs, or a beat that was skipped by hand, is asked about separately on each side of it.
- An exclusion splits a trial's scoring: the pairs on one side no longer steady those on the other. So excluding one or two beats can raise a question beside them, or rarely leave out a pair that was drawn as settled.
- A chosen pair that uses a beat or a tap of the lead-in doesn't steady the pairs after it.

### What's left out
- An unpaired tap counts as a bounce if it follows another by less than 150 ms and less than half an interval, and otherwise as a stray.
- A bounce goes by the interval that the tap falls in, or the nearest one if it's outside the beats, with no cap.
- A tap in an excluded stretch counts only as excluded, and one that the lead-in leaves out only as lead-in.
- The lead-in leaves out only the beats and taps that no decision holds. Those of a decision are exported, counted, drawn and described as they are without a lead-in, and `r` and `u` work on it as usual.

### Saving and exporting
- A decision, a reopening or an undo that can't be saved isn't accepted. If the disk failed only at the save's last step, the next session may still find it made. This one counts that file as its own, and goes on.
- Forgotten changes stay in decisions.json until the next save, so they come back if their trial does before then.
- A session can't start in a folder that another has locked. The lock goes with the folder if it's renamed, but saves and exports go by the name.
- The refusal for decisions that were changed elsewhere comes before any other, and lasts only while they're there. A damaged decisions.json counts as changed, and one with the same changes in another spelling doesn't.
- While decisions.json can't be read, nothing is saved or exported. A folder in its place stops only saves.
- An export fails if either table is read-only, a folder, or a link that leaves the folder.
- If the disk fails just as a table's permissions are copied, only its owner may read the new one.
- An export stays as it is until the next one, so export again after changing a decision.

### The screen
- The screen rounds errors to whole milliseconds, and a tie to the even one.
- Where a timeline is crowded, it leaves out some beats' numbers and errors, the settled ones first.
- If a correction uses the lead-in, its refusal gives that reason before any other.
- In a stretch that's in doubt, the trial view and `f` go by timeline A. `f` passes over bounces, goes through the trials by their numbers, and comes to the cursor's own beat last.
- The picked tap starts afresh when the cursor moves or the decisions change. A change that's refused, or can't be saved, leaves the pick and the mark as they were.
- `f`, `n` and `p` keep the mark if they end in the same trial.
- The trial view opens zoomed out, and keeps its zoom until it's left.
- `t` returns to the question that it left. If a change settled or split it meanwhile, the first question from there on takes its place, even if that change is then undone.
