# Which Beat Was That

This program cleans up finger-tapping experiments, in which volunteers tap along to a changing beat. It pairs each trial's taps with its beats, and exports how early or late each paired tap was, with a count of everything that it left out.

Matching each tap to its nearest beat goes wrong when people drift, and in three other ways:

- A **skip** is a beat that has no tap.
- A **bounce** is an extra tap just after another, as when the key makes contact twice.
- A **stray** is any other tap that belongs to no beat.

The program aligns each trial as a whole, and deals with most of these by itself. A **stretch** is one or more beats in a row, with their taps. When a stretch could be paired in two competing ways, the program shows you both, and you choose one or exclude the stretch. You can also open any trial, and correct it by hand. Each answer or correction is a **decision**, and the rest of the trial is realigned around it.

While you review, trials are shuffled and known only by a number, so you see no condition, participant or trial name.

## Try it

Run these commands in the project's folder, in a terminal of at least 80 columns and 22 rows. The first argument is the file of recordings, and the second is a folder for the results.

    stet build
    tmp/main sample.csv tmp/results

The sample has three questions. The first is about a long run of taps that were either all late or all early. Press `a` to say that they were late. The second question then appears:

    Question 1: beat 18 of trial 2  ──────────────────────━━━━━━━━──────────────────
    ╭ A: 0 pairs, leaving out 1 tap and 1 beat ────────────────────────────────────╮
    │           16            17            18            19              20       │
    │beat  ┈┈┈┈┈┈●┈┈┈┈┈┈┈┈┈┈┈┈┈●┈┈┈┈┈┈┈┈┈┈┈┈┈○┈┈┈┈┈┈┈┈┈┈┈┈┈●┈┈┈┈┈┈┈┈┈┈┈┈┈┈┈●┈┈┈┈┈┈┈│
    │            │            ╭╯                          ╭╯              ╭╯       │
    │tap   ┈┈┈┈┈┈●┈┈┈┈┈┈┈┈┈┈┈┈●┈┈┈┈┈┈┈┈┈┈┈┈┈┈┈┈┈┈┈○┈┈┈┈┈┈┈●┈┈┈┈┈┈┈┈┈┈┈┈┈┈┈●┈┈┈┈┈┈┈┈│
    │ms         -6           -31                         -37             -16       │
    │                                                                              │
    ╰──────────────────────────────────────────────────────────────────────────────╯
    ╭ B: 1 pair, leaving out 0 taps and 0 beats ───────────────────────────────────╮
    │           16            17            18            19              20       │
    │beat  ┈┈┈┈┈┈●┈┈┈┈┈┈┈┈┈┈┈┈┈●┈┈┈┈┈┈┈┈┈┈┈┈┈●┈┈┈┈┈┈┈┈┈┈┈┈┈●┈┈┈┈┈┈┈┈┈┈┈┈┈┈┈●┈┈┈┈┈┈┈│
    │            │            ╭╯             ┗━━━━┓       ╭╯              ╭╯       │
    │tap   ┈┈┈┈┈┈●┈┈┈┈┈┈┈┈┈┈┈┈●┈┈┈┈┈┈┈┈┈┈┈┈┈┈┈┈┈┈┈●┈┈┈┈┈┈┈●┈┈┈┈┈┈┈┈┈┈┈┈┈┈┈●┈┈┈┈┈┈┈┈│
    │ms         -6           -31                +154     -37             -16       │
    │                                                                              │
    ╰──────────────────────────────────────────────────────────────────────────────╯
            ● paired  ○ left out  × excluded  ? also in doubt  2 two at once

It's now called question 1, since only the open ones are numbered. The bar beside that title shows which part of the trial is in view.

Each box is a timeline, in which time runs from left to right, with the numbered beats above and the taps below. A line joins each beat to its tap, and is heavy if that pair is in question. The number under a tap is its timing error in milliseconds, which is negative if the tap was early. So A says that beat 18 was skipped and the tap after it was a stray, while B says that the tap was meant for beat 18, and came 154 ms late.

Press `b` to choose B, and `x` to exclude the third question's stretch. Then press `e` to export and `q` to quit. The file tmp/results/errors.csv now has 122 timing errors, including the one that you just chose:

    participant,trial,condition,beat,tap,beat_ms,tap_ms,error_ms,paired_by
    p02,2,distracted,17,18,9822.5,9791.6,-30.900,program
    p02,2,distracted,18,19,10279.8,10433.9,154.100,researcher
    p02,2,distracted,19,20,10754.0,10717.2,-36.800,program

Beside it, left-out.csv accounts for every beat and tap of each trial:

    participant,trial,condition,beats,taps,pairs,skipped_beats,excluded_beats,bounces,stray_taps,excluded_taps,excluded_stretches
    p01,1,quiet,32,34,31,1,0,3,0,0,0
    p01,2,distracted,32,34,31,1,0,3,0,0,0
    p02,1,quiet,32,32,28,3,1,2,0,2,1
    p02,2,distracted,32,34,32,0,0,2,0,0,0

## Answering questions

| Key | What it does |
|-|-|
| `a`, `b` | Chooses timeline A, which scored best, or its rival B |
| `x` | Excludes the stretch's taps and beats |
| `n`, `p` | Goes to the next or the previous question |
| `←`, `→`, `z` | Scrolls a long stretch, and zooms in or out |
| `t` | Switches between the questions and the trial view |
| `u` | Undoes the latest decision or reopening, even one from an earlier session |
| `e` | Exports, once every stretch is decided |
| `q` | Quits. Each decision is already saved, and the same command resumes |

Trials are shuffled and known only by a number, so you see no condition, participant or trial name.

## Correcting by hand

The trial view draws a trial's present alignment around a cursor. It opens on the current question, or else on trial 1. `t`, `u`, `z`, `e` and `q` work there too.

| Key | What it does |
|-|-|
| `←`, `→`, Home, End | Moves the cursor by one beat, or to either end |
| `n`, `p` | Goes to the next or the previous trial |
| `f` | Finds the next undecided beat past the lead-in, in any trial with taps, that's skipped or is the nearest to a stray tap |
| `↑`, `↓` | Picks the previous or the next of the taps that are strictly between the beat's neighbors. At a trial's ends, the missing neighbor is as far away as the other |
| Enter | Pairs the picked tap with the beat, however offbeat it is |
| `s` | Decides that the beat was skipped, and nothing about any tap |
| `m` | Sets the mark, or clears it |
| `x` | Excludes the beats from the mark to the cursor, or just the cursor's, with every tap whose nearest beat is among them |
| `r` | Reopens the whole decision that holds the beat, whether an answer or a correction |

Each correction is one decision, and the rest of the trial is realigned around it, which may raise, split or settle questions. It's refused if it uses a beat or a tap of another decision, or is out of order with one, so reopen that one first. A trial with no taps can't be corrected.

## Leaving out the lead-in

Volunteers often need a few beats to find the tempo. You can leave those out of every trial, as its **lead-in**:

    tmp/main sample.csv tmp/results --lead-in 4

`--lead-in N`, from 0 to 1000, leaves out each trial's first N beats, with every tap whose nearest beat is among them. A tie goes to the earlier beat. The program pairs nothing there and asks nothing about it, and aligns the rest as it does beside an exclusion. Every timeline draws the lead-in with `×`, and a correction that would use one of its beats or taps is refused.

The lead-in isn't a decision and is never saved, so give it each time that you start. You can try another N on the same folder. A decision that you made earlier stands even if it's now in the lead-in, so **its pairs are still exported,** and the rest of it is counted as before. The export's notice says how many kept pairs use a beat or a tap of the lead-in, if any do. Reopen the decision with `r` to have the lead-in leave it out.

## Files

The recordings are one UTF-8 CSV file, with a row for each beat and each tap. The rows and columns may be in any order, and other columns are ignored.

    participant,trial,condition,event,time_ms
    p01,1,quiet,tap,1634.1
    p01,1,quiet,beat,1651.0
    p01,1,quiet,beat,2312.8

The program keeps three files in the results folder:

- **errors.csv** has a row for each pair. It gives the trial's participant, name and condition, which are its **labels**, and then the beat's and the tap's numbers and times, the error, and whether the program or the researcher paired them.
- **left-out.csv** has a row for each trial, in which `beats` = `pairs` + `skipped_beats` + `excluded_beats`, and `taps` = `pairs` + `bounces` + `stray_taps` + `excluded_taps`. With a lead-in above 0, it has two last columns, `lead_in_beats` and `lead_in_taps`, which join those sums.
- **decisions.json** has your decisions and reopenings so far, in order.

Each table keeps its permissions when you export again. Old counts never sit beside new errors, so an export that fails may leave no left-out.csv. A hidden file, .left-out.waiting, then holds counts and their permissions until the next export.

Between sessions, you can remove a trial or change its times only if no decision stands in it, so reopen any first, or the program refuses to start. Its reopened decisions are then forgotten, and `u` passes over them and their reopenings.

If decisions.json comes to hold anything but what this review last read or saved, as when you restore a backup, every answer, correction, reopening, undo and export is refused. Quit and start again, to go on from that file. If it's simply missing, the next save writes it afresh.

## Limits

You're most likely to meet these:

- You can change a decision after an export. The screen stays blind, but errors.csv and left-out.csv name the conditions, so **don't open them until your review is final.**
- The screen doesn't show the lead-in's N, or that an export is out of date.
- An undo has no redo, and keys that you type while the program is starting count.
- A lead-in or an exclusion can settle a question beside it unseen, and its taps count toward where a volunteer usually taps.
- If a volunteer usually taps early, their taps halfway between beats may be paired with the next beat without a question. So may the taps of one who follows each beat very late.
- If a condition is a tempo, a timeline may hint at it, since it shows how the beats are spaced.
- A file error repeats the path that you gave, so keep labels out of the names of the recordings and the folder.

These are rarer:

- Two performances with the same labels become one trial, and a file that's cut inside its last time is accepted.
- Long intervals in a row may not count as pauses, and zoom can't spread one or two beats beside a long pause.
- A file with a copied trial is refused. Two trials are copies if they have at least one tap, and all of their beats and taps are the same once rounded to microseconds, whatever their labels. The refusal gives the lines on which the first copy and its original start. A folder that holds standing decisions on a later copy can't be opened.
- A folder that was saved by a version with no trial view still opens. Once you've saved a decision in it, that version calls it damaged.
- An old folder is refused if one of its standing decisions could belong to either of two trials, as when all that differs between them is 2000 and 2000.00050000000000000001.
- A decisions.json that another program puts in the folder at the very instant of a save or an export can be missed.

## How it aligns

A tap may pair with the beat before it or the beat after it. A pairing earns points for taps that are near where this volunteer usually taps, and for errors that change little from one beat to the next. It loses points for using a likely bounce. Nearness is measured against the interval between the beats around the tap, which is capped at 1.5 times each interval next to it, so that a tap deep in a pause isn't near any beat. The program finds the best pairing of the whole trial, and then searches again with a reward for disagreeing. Wherever the two differ, it asks. The weights are in src/score.stet.

## What's proved, and what's only tested

A proof covers every recording and every series of decisions, while a test covers the cases that it tries. None of the proofs rules out a panic, which is a stop on an internal error. Below, a **change** is an answer, a correction or a reopening.

### The pairs and the questions make sense

**It's proved** that each tap matches at most one beat and each beat at most one tap, in order. The same recordings, lead-in and changes always give the same decisions, pairs and questions.

**It's only tested** that the program picks the right pairs and asks the right questions:

- The weights were set on simulated volunteers, and haven't been tried on real ones.
- The alignment has the best score. Each question has a close rival or an offbeat tap, or shares one across a stretch that was chosen to have no pairs. Each stretch with a close rival is asked about, or waits for the question beside it. The tests check these by trying every pairing of small trials, with and without decisions and a lead-in, using the program's own scores.
- Only you can pair a tap that's more than 31% of its capped interval from where it's expected, wherever the pauses lie.
- After a lead-in, the pairs and the questions are the same as beside an exclusion.

### Your decisions are honored

**These rules are proved:**

- After a change, an undo or a restart with any lead-in, every remaining decision stands. Each chosen pair is in the alignment, and nothing else in a decided stretch is paired.
- Choosing A, B or an exclusion adds just that answer to the current question.
- A correction adds just one decision. A pair holds just its tap and its beat, a skip holds no tap, and an exclusion holds just the taps that are nearest to its beats. The taps that are found for a beat to pick from are just those between its neighbors.
- A correction is refused just when it uses the lead-in, overlaps another decision or is out of order with one, is in a trial with no taps, or is a pair with no tap picked.
- A reopening removes just the decision that holds the cursor's beat, and is refused only if there's none.
- An undo removes just the latest change. It puts back exactly the decisions, pairs and questions that you had, even after a restart with the same recordings and lead-in.

**The keys and the screen are only tested.** That includes which key does what, that looking decides nothing, and that a correction gets the beat, the tap or the range that you see. It also includes what the timelines show, the reason that a refusal gives, and the beats that `f` finds. That a skip leaves the taps around it free for other beats is only tested too.

### The exported numbers are right

**These rules are proved:**

- Sorting, aligning, deciding, undoing and restarting leave the recorded times as they were read. A pair is exported with those two times, and its error is the tap's time less the beat's, each rounded to a microsecond.
- A trial's pairs and its left-out counts add up to its numbers of taps and beats. Each tap or beat that's left out is counted under its own reason, as NOTES.md defines them.
- Each trial's lead-in is just its first N beats and the taps that are nearest to them. No question holds one of those, and no pair does unless you chose it. No change or undo alters the lead-in.
- No two trials of an accepted file are copies. The search for a copy finds the earliest one, and only a real one.

**Reading and writing the CSV files is only tested.** That includes rounding the times, and that each exported row has the right labels, numbers, counts and `paired_by`. Generated studies, with shuffled rows and times in several spellings, are reviewed, and their tables are compared with a plain model's. It's also only tested that N is the one on your command line, and is never saved.

### The review is blind

**It's proved** that the export reads no label while a question is open, and is refused as unfinished only then. The compiler also checks that a label gets out of the recordings only into the two tables, which only the code that saves them can see. The refusal of a bad line can't quote the file.

**It's only tested** that the screens are the same whatever the labels are, and that no notice, refusal or file error shows one, even when any one of a session's calls to the disk fails.

### Your work is kept

**These rules are proved:**

- A change or an undo takes effect only once all of your changes so far have been saved. A refused change saves nothing.
- Nothing is saved or exported until decisions.json, as it's read just before, has passed a comparison with what the review remembers, or has been found not to be there.
- If decisions.json is accepted at a restart, its changes come back in order, each in the one trial that has its fingerprint, which is a hash of the trial's times. Only those whose fingerprint no trial has are forgotten, and none of them is a standing decision.

**These are only tested:**

- An accepted decision survives a crash, a power cut and a full disk. The next session opens the same file, and accepts it if it's good.
- The comparison notices another review's changes, and a review remembers just what it last read or saved, or left by a failed save.
- A second session is locked out, and takes turns with the first if a rename has let it in.
- A trial keeps its fingerprint. When rows are reordered or a trial is added, a decision stays with its trial, or the program refuses to start, even if two trials are at most a microsecond apart.
- The tables stay private, and old counts never sit beside new errors, wherever an export fails or loses power.
- A results folder that holds the recordings is refused. That protects them, since Stet lets the running program write only in that folder.

## Working on the program

NOTES.md has the rules that must always hold, and the finer ones that this page leaves out. These commands check the proofs and run the tests. The test scripts in test/ need python3.

    stet prove --thorough
    stet test --thorough --scripts

Each module in src/ begins by saying what it's for, and its tests sit beside it. The tests in src/end_to_end/ run the whole program on a simulated machine, with a file for each subject.
