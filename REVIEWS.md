# Reviews

## 2027-01-08, at 0ccb666

Times are in ms. T has beats 0, 500, 1000, 1500 and 2000, and taps 0, 500, 925, 1085, 1500 and 2000. U is T with its last tap at 2001. Each case starts with a new folder.

### Bugs, worst first

1. **A tap deep in a pause is paired without a question, if the pause is at either end of the trial.**
   - Input: beats 0, 500, 1000 and 11000, and taps 0, 500, 1000 and 9000. Press `e`.
   - Right answer: beat 4 is skipped and tap 4 is a stray, or there's a question. By NOTES.md, the pause counts as at most 1.5 times its neighbor, which makes 750, and only the researcher may pair a tap that's over 31% of that away.
   - What it did: there's 0 open, and errors.csv has beat 4 with tap 4 and `-2000.000,program`. With one more beat and tap at 11500, that tap is rightly a stray.
   - Also seen: beats 0, 10000, 10500 and 11000, with taps 2000, 10000, 10500 and 11000, export `2000.000,program` on beat 1. A volunteer who taps on through a last pause (beats 0, 500, 1000 and 3000, and a tap every 500 from 0 to 2500) gets `-500.000,program`. A lone beat between two pauses does it too: beats 0, 500, 10500, 20500 and 21000, each tapped exactly except the third, at 12500, export `2000.000,program`.

2. **Accepted decisions are lost without warning if the folder, or decisions.json, is replaced during a session.**
   - Input: T and U. Start a session on `results`, and leave it open. Rename `results` to `old`. In a second session on `results`, press `x`, `x` and `q`, which makes 2 decided. Press `a` and `q` in the first, and start again.
   - Right answer: both exclusions stand, and the first session refuses to save over them. NOTES.md says that an accepted decision is never lost (rule 7), and that only one session can use a folder at a time.
   - What it did: the first session said "Chose A for beat 3 of trial 1." The next start has 1 open and 1 decided, and the exclusions are in neither folder.
   - Also seen: restore a decisions.json with those two exclusions into an open session's folder, and press `a`. It's overwritten in the same way.

3. **After a correction is undone, `t` returns to another question.** This one is minor, and loses nothing.
   - Input: T and U. On question 1, press `t`, Enter, `u` and `t`.
   - Right answer: question 1, which is open again. NOTES.md says that `t` returns to the question that it left, or else to the first from there on, and both are question 1.
   - What it did: it shows question 2, in the other trial.

### For the owner to decide

README.md or NOTES.md names the first five as gaps. Each could change your results with no warning.

- **Should pairs that you chose earlier be exported from the lead-in?** This is NOTES.md's open question. Take 20 beats, 500 apart, with a tap 200 after each. Choose A, and start again with `--lead-in 4`. The export has all 20 pairs and 0 lead-in beats, so this trial keeps the start that the others drop.
- **Should lead-in taps affect the rest of the trial?** Take 12 beats at 0, 500 and so on, a tap on each of the first 8 and one at 4120, with `--lead-in 8`. There's a question about beat 9. Make the 8 lead-in taps 120 early, and the tap at 4120 is left out unasked.
- **Should leaving out one beat settle a question beside it?** Take T's beats, with taps 0, 500, 1000, 1500 and 2200, which has a question about beat 5. Exclude beat 4 by hand, and the question goes, with its tap left out unasked. A lead-in does the same: taps 0, 500 and 1200 have a question about beat 3, but with `--lead-in 2` there's no question and no pair.
- **Should the screen show N?** If you forget the option, it starts as usual, and the export includes the lead-in. The only signs in the export are two missing columns and totals.
- **Should a change mark an export as stale?** On T, press `a`, `e`, `u`, `b` and `q`. errors.csv still has A's -75.000, as the researcher's.
- **Should a file with no last newline get a warning?** One that's cut inside its last time is accepted. A tap at 1001 that was cut to 10 became a bounce, and its beat was skipped.

### What else was tried

All of this was on the built program, in a terminal, and showed no bug.

- 2,106 random studies with ties, pauses and drift. Each had three sessions of 100 random keys under a changing N, an export, a second export with shuffled rows, and an undo of everything. The pairs' order, times and errors, the counts' sums and the lead-in were checked separately. No panic or label appeared.
- Edge values, odd spellings and positions of `--lead-in`. If it's given twice, the last counts, and the first isn't checked.
- CSV with a byte-order mark, CR LF, quoted newlines, blank lines, a 3 MB cell, odd numbers, the same content twice, and errors.csv as the input.
- Recordings through a link or a named pipe, or replaced during a session. Links from the folder to the recordings, one folder inside another, a second session, a decisions.json that's cut short, and three signals.
- Pasted text, modified keys, and a window that's too narrow.
- 20,000 trials (131 MB), which start in 5 s. One trial with a saved answer of 200,000 pairs, one with about 10,000 questions, and one with 200,000 taps on 100 beats each start in about a second or less.
