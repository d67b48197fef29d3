# Reviews

The bugs below have since been fixed, except for `t` after an undo, and the export now warns of pairs in the lead-in. The owner chose to leave the rest as they are.

## 2027-01-08, at 0ccb666

Times are in ms. T has beats 0, 500, 1000, 1500 and 2000, and taps 0, 500, 925, 1085, 1500 and 2000. U is T with its last tap at 2001. Each case starts with a new folder.

### Bugs, worst first

1. **A tap deep in a pause is paired without a question, if the pause is at either end of the trial.**
   - Input: beats 0, 500, 1000 and 11000, and taps 0, 500, 1000 and 9000. Press `e`.
   - Right answer: beat 4 is skipped and tap 4 is a stray, or there's a question. By NOTES.md, the pause counts as at most 1.5 times its neighbor, which makes 750, and only the researcher may pair a tap that's over 31% of that away.
   - What it did: there's 0 open, and errors.csv has beat 4 with tap 4 and `-2000.000,program`. With one more beat and tap at 11500, that tap is rightly a stray.
   - Also seen: beats 0, 10000, 10500 and 11000, with taps 2000, 10000, 10500 and 11000, export `2000.000,program` on beat 1. A volunteer who taps on through a last pause (beats 0, 500, 1000 and 3000, and a tap every 500 from 0 to 2500) gets `-500.000,program`. A lone beat between two pauses does it too: beats 0, 500, 10500, 20500 and 21000, each tapped exactly except the third, at 12500, export `2000.000,program`.

2. **Accepted decisions are lost without warning if the folder, or decisions.json, is replaced during a session.**
   - Input: T and U. Start a session on `results`, and leave it open. Rename `results` to `old`. In a second session on `results`, press `x`, `x` and `q`, which makes 2 decided. Press `a` and `q` in the first, and start again.
   - Right answer: both exclusions stand, and the first session refuses to save over them. NOTES.md says that an accepted decision is never lost (rule 7), and that only one session can use a folder at a time.
   - What it did: the first session said "Chose A for beat 3 of trial 1." The next start has 1 open and 1 decided, and the exclusions are in neither folder.
   - Also seen: restore a decisions.json with those two exclusions into an open session's folder, and press `a`. It's overwritten in the same way.

3. **After a correction is undone, `t` returns to another question.** This one is minor, and loses nothing.
   - Input: T and U. On question 1, press `t`, Enter, `u` and `t`.
   - Right answer: question 1, which is open again. NOTES.md says that `t` returns to the question that it left, or else to the first from there on, and both are question 1.
   - What it did: it shows question 2, in the other trial.

### For the owner to decide

README.md or NOTES.md names the first five as gaps. Each could change your results with no warning.

- **Should pairs that you chose earlier be exported from the lead-in?** This is NOTES.md's open question. Take 20 beats, 500 apart, with a tap 200 after each. Choose A, and start again with `--lead-in 4`. The export has all 20 pairs and 0 lead-in beats, so this trial keeps the start that the others drop.
- **Should lead-in taps affect the rest of the trial?** Take 12 beats at 0, 500 and so on, a tap on each of the first 8 and one at 4120, with `--lead-in 8`. There's a question about beat 9. Make the 8 lead-in taps 120 early, and the tap at 4120 is left out unasked.
- **Should leaving out one beat settle a question beside it?** Take T's beats, with taps 0, 500, 1000, 1500 and 2200, which has a question about beat 5. Exclude beat 4 by hand, and the question goes, with its tap left out unasked. A lead-in does the same: taps 0, 500 and 1200 have a question about beat 3, but with `--lead-in 2` there's no question and no pair.
- **Should the screen show N?** If you forget the option, it starts as usual, and the export includes the lead-in. The only signs in the export are two missing columns and totals.
- **Should a change mark an export as stale?** On T, press `a`, `e`, `u`, `b` and `q`. errors.csv still has A's -75.000, as the researcher's.
- **Should a file with no last newline get a warning?** One that's cut inside its last time is accepted. A tap at 1001 that was cut to 10 became a bounce, and its beat was skipped.

### What else was tried

All of this was on the built program, in a terminal, and showed no bug.

- 2,106 random studies with ties, pauses and drift. Each had three sessions of 100 random keys under a changing N, an export, a second export with shuffled rows, and an undo of everything. The pairs' order, times and errors, the counts' sums and the lead-in were checked separately. No panic or label appeared.
- Edge values, odd spellings and positions of `--lead-in`. If it's given twice, the last counts, and the first isn't checked.
- CSV with a byte-order mark, CR LF, quoted newlines, blank lines, a 3 MB cell, odd numbers, the same content twice, and errors.csv as the input.
- Recordings through a link or a named pipe, or replaced during a session. Links from the folder to the recordings, one folder inside another, a second session, a decisions.json that's cut short, and three signals.
- Pasted text, modified keys, and a window that's too narrow.
- 20,000 trials (131 MB), which start in 5 s. One trial with a saved answer of 200,000 pairs, one with about 10,000 questions, and one with 200,000 taps on 100 beats each start in about a second or less.

## 2027-01-08, a second review, at 90c65d4

The code hasn't changed since the review above, so its three bugs stand. T and U are as above, and each case starts with a new folder.

### Bugs, worst first

1. **A trial with no decision left can't be removed or mended without shutting you out of the whole folder.**
   - Input: T and U. Press `t`, `s` and `r`, which skips a beat of U and reopens it. The screen says 0 decided. Quit, remove U's rows, and start again.
   - Right answer: it starts, with T's question. NOTES.md refuses only a missing trial "that has decisions", and a reopening removes the decision (rule 10).
   - What it did: it exits with status 1 and "a trial that has decisions is missing from the recordings, or its times differ".
   - Also seen: changing U's last tap to 2002 is refused in the same way. Putting the file back reopens the folder. But to drop U, as when a volunteer withdraws, you have to press `u` back past its first change, which also discards every later decision in the other trials.

2. **Exporting again makes a private left-out.csv readable by everyone.** This one is minor.
   - Input: T, with a umask of 022. Press `a`, `e` and `q`, and run `chmod 600` on both tables. Start again, and press `e`.
   - Right answer: both stay private, since both name participants and conditions.
   - What it did: errors.csv stays at 600, but left-out.csv is back at 644, with no warning.

### For the owner to decide

None of these plainly breaks a rule, but each could change your results with no warning.

- **Should taps halfway between beats be asked about even for a volunteer who usually taps early?** Take 60 beats at 0, 500 and so on, each tapped 100 early, except that taps 11 and 12 are at 4750 and 5250. That's much like README.md's own example of a question. There's 0 open, `f` finds nothing, and both are exported as `-250.000,program`. If the others are 90 early, it asks. If they're 120 early, six halfway taps in a row go unasked, and taps at 4730 and 5230 export `-270.000,program`, though each is nearer the beat before. The 31% rule allows this, since it counts from where the volunteer usually taps.
- **Should a volunteer who follows each beat late raise a question?** Take 24 beats from 0, whose intervals repeat 450, 550, 500, 520 and 470, with a tap exactly 380 after each. There's 0 open. The first 23 taps are each paired with the next beat, with errors from -70 to -170, and the steady +380 is never offered.
- **Should two performances with the same labels be noticed?** Other columns are ignored, so a `day` column doesn't keep them apart. Give day 1 eight beats at 0, 500 and so on, and day 2 eight at 40, 540 and so on, each tapped 40 early. They become one trial, with 0 open. The export has 8 errors of 0.000, where the volunteer made 16 of -40.
- **Should keys typed before the first screen be dropped?** A large study takes seconds to start. On T and U, with `less data.txt` typed before the screen appears, both questions are answered A and saved before you could see them.
- **Should `u` say what it took back?** Take 8 beats at 0, 500 and so on, a tap 20 before each and one at 1180. Press `t`, `f`, `↓`, Enter and `q`. Start again, and press `u`. The screen stays on "Done", and says only "Took back the last decision." It names no trial or beat, `t` doesn't go there, and there's no redo, so a correction that's undone by accident is hard to make again.

### What else was tried

All of this was on the built program, in a terminal, and showed no other bug.

- 2,520 simulated trials with known answers: 12 kinds of beat, among them tempo ramps, steps and uneven rhythms, and 7 kinds of volunteer. Those who tapped cleanly, skipped or drifted got no wrong pair from the program. Bounces and double tapping gave 5, all with intervals of 200 or less. Those who followed the beat by about 240 were often paired with the next beat where the interval was short, as in the second question above.
- 1,875 random trials with questions, comparing the errors drawn in each chosen timeline with the export. A drawn pair went missing only where a later question asked about it.
- 150 folders saved by three older versions (170f21e, b17299c and 24b3669). Each opens, and exports the same tables as it did then.
- 30 studies with every time moved by 1.7e12 or by -3000, with and without a lead-in. The pairs and the counts were the same.
- 40 kills during bursts of answers, a save that's too large for the disk's limit, a closed terminal, ten kinds of damage to decisions.json, a dangling link in its place, and a second session through a link to the folder. No accepted decision was lost.
- Latin-1, UTF-16, lone CRs, semicolons, NUL bytes, stray quotes and `NA` in the CSV. Each is refused with no label shown. Also empty, `-`, `..` and non-UTF-8 paths, and resizing from 1 by 1 to 1000 by 300.
- 3,000 answers in one session, and 2,000 changes in one trial of 5,000 beats. Each took about 4 s in all.
