# Notes

## Open questions about the spec
None.

## Rules that must always hold
1. Each tap matches at most one beat and each beat at most one tap, always in order.
2. Realignment honors every decision that stands, whether it's an answer or a correction.
3. My recorded times never change.
4. I can't see a trial's condition while I review.
5. Every tap and every beat is either in the exported errors or counted as left out.
6. I'm asked about a stretch outside the lead-in when it has competing explanations, and only then.
7. A decision or a reopening that the screen has accepted is never lost, except that if I remove or retime a trial with no standing decision, its reopened decisions and their reopenings are forgotten.
8. However I reorder my file's rows or add trials, a decision stays with the trial that I made it on, or the program refuses to start.
9. No screen, notice or refusal shows a participant, a trial's name or a condition, whatever fails.
10. A correction adds just one decision, and a reopening removes just one. `u` puts back exactly the decisions, questions and pairs that I had before it, even after a restart. With another lead-in, it puts back the same decisions, and the questions and pairs follow from them.
11. Every rule about answers holds for corrections.
12. Looking, or a refused change, alters nothing that's saved or exported.
13. The program never makes a pair of its own, or asks a question, with a beat or a tap of the lead-in. A correction that would use one is refused.
14. The lead-in isn't a decision. It's never saved, it doesn't count as decided or as an excluded stretch, and neither `r` nor `u` removes it.
15. No save overwrites decisions that this review hasn't seen.
16. Every folder that opened in the previous version still opens, with the same standing decisions.
17. The program never pairs a tap by itself that's over 31% of its capped interval from where it's expected.

## Other rules
- A trial is the rows that share a participant, a trial and a condition. Spaces around a cell are ignored.
- A file is refused if it repeats one of the five columns, or if a trial has fewer than two beats, or two at the same time, since it then has no tempo. A trial may have no taps.
- A time may be from -4e12 to 4e12 ms. Times are exported as they were written. For everything else, including errors, each is rounded to the nearest microsecond, and a tie to the even one. Taps in the same microsecond keep the order of their rows.
- Wherever it lies, an interval is capped at 1.5 times the recorded length of each one next to it. So is the nearest interval, which stands in for a tap before the first beat or after the last.
- An unpaired tap counts as a bounce if it follows another by less than 150 ms and less than half an interval, and otherwise as a stray. That's the interval that the tap falls in, or the nearest one if it's outside the beats, with no cap. In an excluded stretch, it counts only as excluded, and if the lead-in leaves it out, only as lead-in.
- Disputed pairs that are more than three beats apart, with none between them, are separate questions.
- A decision can raise or settle a question beside it, so the number that are open doesn't always fall by one. Two close rivals with no settled pair between them may be asked about one at a time.
- A rival that reaches across a stretch that was chosen to have no pairs, or a beat that was skipped by hand, is asked about separately on each side of it.
- An exclusion splits a trial's scoring: the pairs on one side no longer steady those on the other. So excluding one or two beats can raise a question beside them, settle one unseen, or rarely leave out a pair that was drawn as settled.
- Excluded and lead-in taps count toward where a volunteer usually taps, so that leaving them out has no effect far away.
- The lead-in leaves out only the beats and taps that no decision holds. Those of a decision are counted, drawn and described as they are without a lead-in, and `r` and `u` work on it as usual.
- A chosen pair that uses a beat or a tap of the lead-in is exported as the researcher's, but doesn't steady the pairs after it.
- A question's timelines draw the lead-in as the trial view does.
- If a correction uses the lead-in, its refusal gives that reason before any other.
- Trials may be added to the recordings between sessions, which may change the numbers on the screen. If a trial with a standing decision is missing or has other times, the program refuses to start.
- Saved decisions round a time of over 15 digits by way of a float, so two trials that aren't copies can look alike to them. That refusal can then also come from adding or removing a decided trial's look-alike, or from reordering its taps that share a microsecond. Putting the file back mends it.
- An old folder is refused, and left alone, if one of its standing decisions could belong to either of two look-alikes.
- Forgotten changes stay in decisions.json until the next save, so they come back if their trial does before then.
- A decision, a reopening or an undo that can't be saved isn't accepted. If the disk failed only at the save's last step, the next session may still find it made. This one counts that file as its own, and goes on.
- A session can't start in a folder that another has locked. The lock goes with the folder if it's renamed, but saves and exports go by the name.
- The refusal for decisions that were changed elsewhere comes before any other, and lasts only while they're there. A damaged decisions.json counts as changed, and one with the same changes in another spelling doesn't. While that file can't be read, nothing is saved or exported.
- Where a timeline is crowded, it leaves out some beats' numbers and errors, the settled ones first.
- An export stays as it is until the next one, so export again after changing a decision.
- An export fails if either table is read-only, a folder, or a link that leaves the folder.
- If the disk fails just as a table's permissions are copied, only its owner may read the new one.
- "Nearest" takes the earlier on a tie.
- In a stretch that's in doubt, the trial view and `f` go by timeline A. `f` passes over bounces, goes through the trials by their numbers, and comes to the cursor's own beat last.
- The screen rounds errors to whole milliseconds.
- The picked tap starts afresh when the cursor moves or the decisions change. A change that's refused, or can't be saved, leaves the pick and the mark as they were.
- `f`, `n` and `p` keep the mark if they end in the same trial.
- The trial view opens zoomed out, and keeps its zoom until it's left.
- `t` returns to the question that it left. If a change settled or split it meanwhile, the first question from there on takes its place, even if that change is then undone.
