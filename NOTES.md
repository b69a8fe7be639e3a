# Notes

## Open questions about the spec
- **What is "the variation of the control runs"?** It's taken as their whole range, from the slowest
  to the fastest. A gain is clear only if it's larger than that.
- **How is a restart told from a helper that ends normally?** /proc can't tell them apart, so any
  process that ends during a trial discards it, unless the user says that its command starts helpers.
- **Who starts the workload?** The tool does, afresh for each trial, so that one trial's backlog
  can't inflate the next. It doesn't attach to processes that are already running.

## Rules that must always hold
1. The time taken off the clock is the time that was measured with a partner paused, and pauses that
   overlap count once.
2. Partners are paused in proportion to the chosen process's running time. The chosen process isn't
   paused, and nothing is paused in a control run.
3. A trial in which a process died or restarted has no part in any prediction.
4. A gain within the variation of the control runs is reported as no clear effect.
5. However the tool ends, none of my processes is left frozen or running, and it signals no process
   that it didn't start.
