# Notes

## Open questions about the spec
- May `--target` name a row that shows "no clear effect"? Its ticket goes by the rate alone, but that would
  report a gain within the controls' variation as real, against rule 4. So such a row is passed over, even if
  its rate is at least the target. The line names the least work among the clear gains, or says that no
  change was found.

## Rules that must always hold
1. The time taken off the clock is the time that was measured with a partner paused, and pauses that
   overlap count once. The partners are the processes that aren't imagined to be faster.
2. Partners are paused in proportion to the chosen process's running time. The chosen process isn't
   paused in its own trial, and nothing is paused in a control run.
3. A trial in which a process died or restarted has no part in any prediction. For a command that's
   named by `--helpers`, this covers only the command itself and the processes that lasted from the
   first job to the end of the warm-up. Any other counts as a helper, even a worker that's restarted.
4. A gain within the variation of the control runs is reported as no clear effect.
5. However the tool ends, none of my processes is left frozen or running, and it signals no process
   that it didn't start.
6. An error never costs me the trials that were completed, and the trial that it broke has no part in
   any prediction.
7. If `--helpers` let the end of a process pass in a kept trial, and the tool noticed that end, the
   chart says so.
8. Savings never add up: when planned processes run side by side, the clock loses only the largest
   saving's share of that time.
9. A planned process is paused only while one with a larger saving runs. Those with the plan's largest
   saving are never paused.
10. The line about `--target` never names a change that's predicted to fall short of the target.
11. `--target` changes no trial, no row, no other line and no exit code.

## Other rules
- A speedup of 30% means 30% less running time. It can be from 1 to 99.
- A process's running time includes its threads and descendants. It's the smaller of their CPU time
  and the time that any of them was seen to run, so threads that run side by side count once.
  CPU time that /proc may have rounded away or dropped is taken to have been used.
- Partners with more than 33 threads between them are slow to wake, so they get fewer and longer pauses,
  mostly as a burst starts. With at most 33, the pauses fall at most a millisecond behind. A planned
  process that has to be paused goes by its own threads in the same way.
- A crowd gets its caution if it was listed in any kept trial, even a control run. Such a trial doesn't
  count toward a caution about bursts.
- A round has two control runs, a placebo, each single row and each plan, once each and in a random order.
- A plan is `NAME=PERCENT` parts joined by commas, with percentages from 1 to 99 in plain digits. It names
  at least two processes, each once, and not all of them. Plans with the same parts count once, in the
  place of the first, and parts are shown in `--run` order.
- Each part of a plan has a single row too. With neither `--only` nor `-s`, there are no others.
- While a process that saves L% runs, a planned one that saves less, S%, is paused for (L - S) / (100 - S)
  of the time. That holds it to its own saving, and isn't taken off the clock.
- A plan is judged, discarded and cautioned as any row is, but doesn't count toward a caution about bursts.
- Single rows come in `--run` order and then by percentage, and plans follow in the order given.
- "Largest gain" and "No process showed a clear gain." speak of single rows. "Best plan", which is the first
  on a tie, and "No plan showed a clear gain." come next. A line is left out if none of its rows has a prediction.
- A target is from 0.001 to 1000000000 jobs/s, in plain digits. A point needs a digit before it and one to three
  after it. It's shown as it was typed, with any leading or trailing zeros.
- With a target, every chart has one line about it, just before the controls' range. It's already reached if the
  controls' median is at least the target. Otherwise the line names the clear gain that reaches it with the least
  work, which is the sum of a row's percentages. A tie goes to the higher rate, and then to the first in the chart.
- A target is compared with the rates before they're rounded for the chart. They're kept to a millionth of a job
  per second. So a row that shows 130.0 may fall short of 130.
- The tool starts the workload itself, and doesn't attach to processes that are already running.
- A trial waits for the first job, warms up with its pauses on, and then counts from one completed
  job to the first that's completed after `--trial` has passed.
- Rates are medians. A prediction needs three kept control runs and two kept trials. Discarded trials
  aren't run again.
- The variation of the control runs is their whole range. A gain is clear only if it's larger.
- A command may never end during a trial. Its other processes may end before the first job, even by a
  crash. With `--helpers` they may end later too, unless they have lasted through the whole warm-up. So
  with `--warm-up 0s`, a helper that's alive at the first job may not end.
- A process that loads a program by exec has restarted. A wrapper such as `env` is let off: it's a
  program that was listed at most once, and whose successor has another name. With `--helpers`, an exec
  counts only after the warm-up.
- The caution about `--helpers` covers an exec that it let pass too. It comes once for each command, in
  `--run` order. Discarded trials, and ends before the first job, don't count.
- Processes are listed every 20 ms. One that starts and ends in between is noticed only if its
  parent waits for it.
- A process outside its command's process group isn't paused until it has been listed. Once such a
  process has ended, that command's processes are listed at the start of every pause too.
- A trial is also discarded if the count goes back, the log is cut or replaced, any job takes longer
  than `--patience` to come (pauses included), or the tool itself is held up for over half a second.
- If the first three trials are all discarded, the tool gives up.
- If no row has enough trials, the chart says "Too few trials were kept to predict anything."
  That's still a chart, so the exit code is 0.
- A clear drop in the rate is shown as a negative gain.
- The placebo gets a caution if its change is clear and at least 5%. It doesn't alter any prediction.
- After a trial, the commands get SIGTERM, and SIGKILL two seconds later. Their standard output is
  dropped, and their errors go to the tool's.
- Ctrl-C, SIGTERM and SIGHUP stop the workload and chart the completed trials. So does an error in a
  trial, which is reported, and adds a caution to both charts.
- `--svg` may not name a folder or an existing job file, and its folder has to exist. That's checked
  before anything starts, without creating or changing a file.
- The exit code is 0 if there's a chart, and 2 for a wrong command line. It's 1 if there's no chart, if
  it couldn't be printed or saved, or if an error stopped the run. If one of printing and saving fails,
  the other is still done.
