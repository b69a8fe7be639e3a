# Reviews

## 2027-01-09, at af57ec0
One bug was found. All runs used the built program and real processes, on an idle machine with four cores.

### Bug: a process that's no bottleneck gets a clear gain, depending on the order of `--run`
**Input.** `slow` takes 10 ms for each job and `fast` takes 7, side by side. `db` and `idle` have no part in the
jobs. `db` has 100 idle children, each in a session of its own, as PostgreSQL's backends are.

    tmp/main --job-log j --only fast -s 50 --target 110 \
      -r slow='python3 example/stage.py 10 a b --in-flight 8 --log j' \
      -r fast='python3 example/stage.py 7 b a' \
      -r db='python3 test/crowded_stage.py sessions 100 example/stage.py 1 x y' \
      -r idle='sleep 1000'

**The right answer** is about 100 jobs/s, and "no change was found that reaches 110 jobs/s". `slow` can't do more
than 100, and with `fast` really halved the workload did 99.9. The order of the commands shouldn't matter. This
crowd is well under README.md's limit of 250.

**What it did:**

    (control)           -     6    99.9           ±0.2%  ░
    fast              50%     3   110.1          +10.2%  ██████████████████████████████

    Largest gain: 10.2% more jobs if fast needed 50% less running time.
    Target: 110 jobs/s is reached if fast needed 50% less running time.

- The same commands in the order `db`, `idle`, `fast`, `slow` gave 100.1 jobs/s, and no change that reaches 110.
- The false gain came in every run, but its size varies: a second run gave 108.0 jobs/s, just short of the target.
  With the two stages written in C, it was 3% with 10 such children, 7% with 30, 16% with 100 and 19% with 200.
  Children that stay in `db`'s process group gave none.
- The placebo's caution did appear, but it blames "a timer, a disk or an unlisted process", and there's none. With
  5 children the false gain was 0.7 to 1.5%, and had no caution.
- Helpers under `timeout` do it too. In the order `idle`, `fast`, `db`, `slow`, with `--helpers db` and
  `db='while :; do timeout 5 sleep 0.1; done'`, `fast` got +1.6% with no placebo caution. With 30 idle children in
  `db` as well, it got +3.7%. README.md says only that such helpers lower the predicted rates.

### Known gaps that could hurt a user, for the owner to decide
- **Bursts of about a millisecond are understated with no caution.** Two stages of 1.2 ms took turns on one job.
  Saving 75% and 90% in one was predicted to gain 49% and 64%, and really gained 59% and 82%. So `--target` can
  miss a change that would do. Stages of 0.9 ms had no caution either, and those of 0.7 ms had it.
- **`--target` passes over a row with "no clear effect",** unlike its ticket (see NOTES.md). One slow control run
  is enough for that. A row that showed 56.9 jobs/s, which was right, stood above "no change was found that reaches 55 jobs/s".
- **Some deaths and restarts keep their trials, with no caution:** a worker that restarted itself by exec every
  150 ms under `setarch -R`, a child that failed at once and wasn't waited for, and one that failed before the first job.
- **With `--helpers`, a worker that was killed and restarted every 50 ms** had its trials kept, with the caution.
- **SIGKILL to the tool and its keepers together** left the workload running, against rule 5.
- **`--svg` may name a job file that doesn't exist yet,** and the picture then replaces that log.

### Tried, with nothing else wrong
- Job files: links, links and folders that the workload replaces as it starts, a log of 4 GB, one that `yes` fills, and
  counters that are truncated, renamed, rewritten in place or mapped, at up to a million jobs a second.
- Predictions: savings up to 99%, 30 idle commands, all stages on one core, a plan of three parts, helpers that fork
  twice, bursts of 0.05 ms and a workload that's paced by a timer. The last two got their cautions.
- Endings: SIGINT, SIGTERM, SIGHUP, SIGQUIT and SIGKILL to the tool's group, `nohup`, Ctrl-Z, servers that take a
  second to stop, a full standard error, and `whatif` as one of its own commands.
- Options: 15 odd targets, huge times and rounds, names with markup, control characters or Chinese, and `--svg`
  through a link and to /dev/stdout.
- Not tried: processes of another user.
