# Which Beat Was That

A cleanup queue for finger-tapping experiments. It aligns each trial's taps with its beats, deals with skips, key bounces and stray taps by itself, and asks you only about stretches that have competing explanations. You see each as two timelines, and choose one or exclude the stretch. You can also open any trial, and correct it by hand.

    stet build
    tmp/main sample.csv tmp/results

The first argument is your recordings, and the second is a folder for the results. In the sample, press `a`, `b` and `x` to answer its three questions, `e` to export and `q` to quit. The terminal needs 80 columns and 22 rows.

Were these two taps early, or late?

    beat  ┈┈┈●┈┈┈┈┈┈○┈┈┈┈┈┈●┈┈┈┈┈●┈┈┈┈┈┈●┈┈┈      ┈┈┈●┈┈┈┈┈┈●┈┈┈┈┈┈●┈┈┈┈┈○┈┈┈┈┈┈●┈┈┈
            ╭╯         ┏━━━┛  ┏━━┛      │           ╭╯      ┗━━┓   ┗━━┓         │
    tap   ┈┈●┈┈┈┈┈┈┈┈┈┈●┈┈┈┈┈┈●┈┈┈┈┈┈┈┈┈●┈┈┈      ┈┈●┈┈┈┈┈┈┈┈┈┈●┈┈┈┈┈┈●┈┈┈┈┈┈┈┈┈●┈┈┈
    ms     -50       -255   -255        0          -50       +245   +245        0

| Key | What it does |
|-|-|
| `a`, `b` | Chooses timeline A, which scored best, or its rival B |
| `x` | Excludes the stretch's taps and beats |
| `n`, `p` | Goes to the next or the previous question |
| `←`, `→`, `z` | Scrolls a long stretch, and zooms in or out |
| `t` | Switches between the questions and the trial view |
| `u` | Undoes the latest decision or reopening, even one from an earlier session |
| `e` | Exports, once every stretch is decided |
| `q` | Quits. Each decision is already saved, and the same command resumes |

Trials are shuffled and known only by a number, so you see no condition, participant or trial name.

## Correcting by hand

The trial view draws a trial's present alignment around a cursor. It opens on the current question, or else on trial 1. `t`, `u`, `z`, `e` and `q` work there too.

| Key | What it does |
|-|-|
| `←`, `→`, Home, End | Moves the cursor by one beat, or to either end |
| `n`, `p` | Goes to the next or the previous trial |
| `f` | Finds the next undecided beat past the lead-in, in any trial with taps, that's skipped or is the nearest to a stray tap |
| `↑`, `↓` | Picks the previous or the next of the taps that are strictly between the beat's neighbors. At a trial's ends, the missing neighbor is as far away as the other |
| Enter | Pairs the picked tap with the beat, however offbeat it is |
| `s` | Decides that the beat was skipped, and nothing about any tap |
| `m` | Sets the mark, or clears it |
| `x` | Excludes the beats from the mark to the cursor, or just the cursor's, with every tap whose nearest beat is among them |
| `r` | Reopens the whole decision that holds the beat, whether an answer or a correction |

Each correction is one decision, and the rest of the trial is realigned around it, which may raise, split or settle questions. It's refused if it uses a beat or a tap of another decision, or is out of order with one, so reopen that one first. A trial with no taps can't be corrected.

## Leaving out the lead-in

    tmp/main sample.csv tmp/results --lead-in 4

`--lead-in N`, from 0 to 1000, leaves out each trial's first N beats, with every tap whose nearest beat is among them. A tie goes to the earlier beat. The program pairs nothing there and asks nothing about it, and aligns the rest as it does beside an exclusion. Every timeline draws the lead-in with `×`, and a correction that would use one of its beats or taps is refused.

The lead-in isn't a decision and is never saved, so give it each time that you start. You can try another N on the same folder. A decision that you made earlier stands even if it's now in the lead-in, so **its pairs are still exported,** and the rest of it is counted as before. The export's notice says how many kept pairs use a beat or a tap of the lead-in, if any do. Reopen the decision with `r` to have the lead-in leave it out.

## Files

The recordings are one UTF-8 CSV file, with a row for each beat and each tap. The rows and columns may be in any order, and other columns are ignored.

    participant,trial,condition,event,time_ms
    p01,1,quiet,tap,1634.1
    p01,1,quiet,beat,1651.0
    p01,1,quiet,beat,2312.8

The folder gets:

- **errors.csv**, with a row for each pair: the trial's labels, the beat's and the tap's numbers and times, `error_ms` (negative if the tap was early), and whether the program or the researcher paired them.
- **left-out.csv**, with a row for each trial, in which `beats` = `pairs` + `skipped_beats` + `excluded_beats`, and `taps` = `pairs` + `bounces` + `stray_taps` + `excluded_taps`. With a lead-in above 0, it has two last columns, `lead_in_beats` and `lead_in_taps`, which join those sums.
- **decisions.json**, with your decisions and reopenings so far, in order.

Each table keeps its permissions when you export again. Old counts never sit beside new errors, so an export that fails may leave no left-out.csv. A hidden file, .left-out.waiting, then holds counts and their permissions until the next export.

Between sessions, you can remove a trial or change its times only if no decision stands in it, so reopen any first, or the program refuses to start. Its reopened decisions are then forgotten, and `u` passes over them and their reopenings.

If decisions.json comes to hold anything but what this review last read or saved, as when you restore a backup, every answer, correction, reopening, undo and export is refused. Quit and start again, to go on from that file. If it's simply missing, the next save writes it afresh.

## Limits

- A file with a copied trial is refused. Two trials are copies if they have at least one tap, and all of their beats and taps are the same once rounded to microseconds, whatever their labels. The refusal gives the lines on which the first copy and its original start. A folder that holds standing decisions on a later copy can't be opened.
- An old folder is refused if one of its standing decisions could belong to either of two trials, as when all that differs between them is 2000 and 2000.00050000000000000001.
- Folders from before the trial view still open. Once you've saved a decision in one, those older versions call it damaged.
- You can change a decision after an export. The screen stays blind, but errors.csv and left-out.csv name the conditions, so **don't open them until your review is final.**
- If a condition is a tempo, a timeline may hint at it, since it shows how the beats are spaced.
- A file error repeats the path that you gave, so keep labels out of the names of the recordings and the folder.
- Long intervals in a row may not count as pauses, and zoom can't spread one or two beats beside a long pause.
- An early tapper's halfway taps, or a very late follower's, may be paired with the next beat unasked.
- A lead-in or an exclusion can settle a question beside it, and its taps count toward where a volunteer usually taps.
- Two performances with the same labels become one trial, and a file that's cut inside its last time is accepted.
- The screen doesn't show the lead-in's N, or that an export is out of date. Keys typed during the start count, and an undo has no redo.

## How it aligns

A tap may pair with the beat before it or the beat after it. A pairing earns points for taps that are near where this volunteer usually taps, and for errors that change little from one beat to the next. It loses points for using a likely bounce. Nearness is measured against the tap's interval, which is capped at 1.5 times each interval next to it, so that a tap deep in a pause isn't near any beat. The program finds the best pairing of the whole trial, and then searches again with a reward for disagreeing. Wherever the two differ, it asks. The weights are in src/score.stet.

## What's proved, and what isn't

Proved, for every recording and every series of decisions. A *change* is an answer, a correction or a reopening. None of the proofs rules out a panic.

- In a trial's alignment, each tap matches at most one beat and each beat at most one tap, in order.
- Each trial's lead-in is just its first N beats and the taps that are nearest to them. No question holds one of those, and no pair does unless you chose it. No change or undo alters the lead-in. That N is the one on your command line, and is never saved, is only tested.
- After a change, an undo or a restart with any lead-in, every remaining decision stands: each chosen pair is in the alignment, and nothing else in a decided stretch is paired.
- Choosing A, B or an exclusion adds just that answer to the current question. An undo removes just the latest change.
- A correction adds just one decision. A pair holds just its tap and its beat, a skip holds no tap, and an exclusion holds just the taps that are nearest to its beats.
- A correction is refused just when it uses the lead-in, overlaps another decision or is out of order with one, is in a trial with no taps, or is a pair with no tap picked. That a skip leaves the taps around it free for other beats is only tested.
- The taps that are found for a beat to pick from are just those between its neighbors.
- A reopening removes just the decision that holds the cursor's beat, and is refused only if there's none.
- The same recordings, lead-in and changes give the same decisions, pairs and questions. So an undo puts back exactly those that you had, even after a restart with the same N.
- A change or an undo takes effect only once all of your changes so far have been saved. A refused change saves nothing.
- Nothing is saved or exported if decisions.json, as it's read just before, holds changes that the review doesn't remember. The comparison itself is only tested, as is remembering just what was last read or saved, or left by a failed save.
- If decisions.json is accepted at a restart, its changes come back in order, each in the one trial that has its fingerprint (a hash of the trial's times). Only those whose fingerprint no trial has are forgotten, and none of them is a standing decision. That a good file is accepted, and that a trial keeps its fingerprint, are only tested.
- No two trials of an accepted file are copies, and the search for a copy finds the earliest one, and only a real one.
- Sorting, aligning, deciding, undoing and restarting leave the recorded times as they were read. A pair is exported with those two times, and its error is the tap's time less the beat's, each rounded to a microsecond.
- A trial's pairs and its left-out counts add up to its numbers of taps and beats. Each tap or beat that's left out is counted under its own reason, as NOTES.md defines them.
- The export reads no label while a question is open, and is refused as unfinished only then.

These steps around the proved rules are only tested:

- **From your keys to a change.** That's which key does what, that looking decides nothing, and that a correction gets the beat, the picked tap or the marked range that you see.
- **What the screen shows,** including timelines A and B, and the reason or the lines that a refusal gives.
- **Reading and writing CSV.** That includes rounding the times, and that each exported row has the right labels, numbers, counts and `paired_by`.
- **Keeping decisions.json.** That's opening the same file next time, locking out a second session, and taking turns with one that a rename let in. A file that another program puts there in the very instant of a save or an export can still be missed.

The compiler lets a label (a participant, a trial's name or a condition) out of the recordings only into the two exported tables, which only the code that saves them can see. The refusal of a bad line can't quote the CSV. That a file error holds no label is only tested. At run time, the program can write only in the results folder, and refuses one that holds the recordings. Decisions are checked against each other on every realignment.

Nothing proves that the program picks the right pairs, or asks the right questions. That and the rest are only tested:

- The alignment has the best score, each question has a close rival or an offbeat tap of its own (or shares one across a stretch that was chosen to have no pairs), and each stretch with a close rival is asked about or waits for the question beside it. These are compared with trying every pairing of small trials, before and after each answer and correction, with and without a lead-in. That comparison uses the program's own scores.
- Only you can pair a tap that's more than 31% of its capped interval from where it's expected. That's tried with pauses anywhere in a trial.
- After a lead-in, the pairs and the questions are the same as beside an exclusion.
- The scores make sense. The weights were set on simulated volunteers, and haven't been tried on real ones.
- Both exported tables are right from end to end. Generated studies, with shuffled rows and times in several spellings, are reviewed and compared with a plain model.
- When rows are reordered or a trial is added, a decision stays with its trial, or the program refuses to start. That's tried on pairs of trials that are at most a microsecond apart.
- `f` finds each beat that it should, in order.
- The screens, including that they're the same whatever the labels are, and the marks and numbers on generated timelines with pauses.
- No label reaches the terminal with any of the notices and refusals, or when any one of a session's calls to the disk fails.
- An accepted decision survives a crash, a power cut and a full disk.
- The tables stay private, and old counts never sit beside new errors, wherever an export fails or loses power.
