# Reviews

## 2027-01-09, at af57ec0
One bug was found. All runs used the built program and real processes, on an idle machine with four cores.

### Bug: a process that's no bottleneck gets a clear gain, depending on the order of `--run`
**Input.** `slow` takes 10 ms for each job and `fast` takes 7, side by side. `db` and `idle` have no part in the
jobs. `db` has 100 idle children, each in a session of its own, as PostgreSQL's backends are.

    tmp/main --job-log j --only fast -s 50 --target 110 \
      -r slow='python3 example/stage.py 10 a b --in-flight 8 --log j' \
      -r fast='python3 example/stage.py 7 b a' \
      -r db='python3 test/crowded_stage.py sessions 100 example/stage.py 1 x y' \
      -r idle='sleep 1000'

**The right answer** is about 100 jobs/s, and "no change was found that reaches 110 jobs/s". `slow` can't do more
than 100, and with `fast` really halved the workload did 99.9. The order of the commands shouldn't matter. This
crowd is well under README.md's limit of 250.

**What it did:**

    (control)           -     6    99.9           ±0.2%  ░
    fast              50%     3   110.1          +10.2%  ██████████████████████████████

    Largest gain: 10.2% more jobs if fast needed 50% less running time.
    Target: 110 jobs/s is reached if fast needed 50% less running time.

- The same commands in the order `db`, `idle`, `fast`, `slow` gave 100.1 jobs/s, and no change that reaches 110.
- The false gain came in every run, but its size varies: a second run gave 108.0 jobs/s, just short of the target.
  With the two stages written in C, it was 3% with 10 such children, 7% with 30, 16% with 100 and 19% with 200.
  Children that stay in `db`'s process group gave none.
- The placebo's caution did appear, but it blames "a timer, a disk or an unlisted process", and there's none. With
  5 children the false gain was 0.7 to 1.5%, and had no caution.
- Helpers under `timeout` do it too. In the order `idle`, `fast`, `db`, `slow`, with `--helpers db` and
  `db='while :; do timeout 5 sleep 0.1; done'`, `fast` got +1.6% with no placebo caution. With 30 idle children in
  `db` as well, it got +3.7%. README.md says only that such helpers lower the predicted rates.

### Known gaps that could hurt a user, for the owner to decide
- **Bursts of about a millisecond are understated with no caution.** Two stages of 1.2 ms took turns on one job.
  Saving 75% and 90% in one was predicted to gain 49% and 64%, and really gained 59% and 82%. So `--target` can
  miss a change that would do. Stages of 0.9 ms had no caution either, and those of 0.7 ms had it.
- **`--target` passes over a row with "no clear effect",** unlike its ticket (see NOTES.md). One slow control run
  is enough for that. A row that showed 56.9 jobs/s, which was right, stood above "no change was found that reaches 55 jobs/s".
- **Some deaths and restarts keep their trials, with no caution:** a worker that restarted itself by exec every
  150 ms under `setarch -R`, a child that failed at once and wasn't waited for, and one that failed before the first job.
- **With `--helpers`, a worker that was killed and restarted every 50 ms** had its trials kept, with the caution.
- **SIGKILL to the tool and its keepers together** left the workload running, against rule 5.
- **`--svg` may name a job file that doesn't exist yet,** and the picture then replaces that log.

### Tried, with nothing else wrong
- Job files: links, links and folders that the workload replaces as it starts, a log of 4 GB, one that `yes` fills, and
  counters that are truncated, renamed, rewritten in place or mapped, at up to a million jobs a second.
- Predictions: savings up to 99%, 30 idle commands, all stages on one core, a plan of three parts, helpers that fork
  twice, bursts of 0.05 ms and a workload that's paced by a timer. The last two got their cautions.
- Endings: SIGINT, SIGTERM, SIGHUP, SIGQUIT and SIGKILL to the tool's group, `nohup`, Ctrl-Z, servers that take a
  second to stop, a full standard error, and `whatif` as one of its own commands.
- Options: 15 odd targets, huge times and rounds, names with markup, control characters or Chinese, and `--svg`
  through a link and to /dev/stdout.
- Not tried: processes of another user.

## 2027-01-09, at b48797f
Three more bugs were found. The review above still stands, since no code has changed. This one tried workloads
whose jobs aren't all alike, or that do more than compute in a loop. It used the built program on a machine with four cores, whose
host took CPU time away for a while. The charts below are from runs in which it took none.

The bugs' inputs need `mkfifo a b`, and this stage as `db.py`:

    import itertools, os, sqlite3, sys, time
    kind, inbox, outbox, log = sys.argv[1], os.open("b", os.O_RDWR), os.open("a", os.O_RDWR), open("j", "ab", 0)
    if kind == "read": file, data = os.memfd_create("x"), bytearray(80 << 20); os.write(file, data)
    if kind == "grow": db = sqlite3.connect(":memory:"); db.execute("create table t(a)")
    for n in itertools.count(1):
        job = os.read(inbox, 1)
        if kind == "read": os.preadv(file, [data], 0)
        if kind == "wait": time.sleep(0.009)
        if kind == "grow": db.executemany("insert into t values(?)", [(n,)] * 100); db.execute("select sum(a) from t").fetchone()
        if kind == "batch" and n % 100 == 0: [log.write(b"done\n") for _ in range(100)]
        os.write(outbox, job)

### Bug 1: a partner's long system calls cost nothing, so a gain of at most 72% is shown as 300%, with no caution
**Input.** `api` computes for 20 ms on each job. Beside it, `db` reads 80 MB from memory in one call, which takes
12 to 15 ms of CPU time. There's no timer, disk or unlisted process.

    tmp/main --job-log j --only api --target 90 \
      -r api='python3 example/stage.py 20 a b --in-flight 8 --log j' -r db='python3 db.py read'

**The right answer** is that `db` becomes the limit, as `store` does in README.md's first example. With `api` really
at 10 ms or 5 ms, the workload did 67 to 86 jobs/s. So no change reaches 90.

**What it did,** in both of two runs:

    (control)           -     6    49.9           ±0.1%  ░
    api               50%     3    99.8         +100.1%  ██████████
    api               75%     3   199.7         +300.1%  ██████████████████████████████

    Target: 90 jobs/s is reached if api needed 50% less running time.

Where such reads are the limit from the start, an unrelated `sha256sum /dev/zero` got +212% at 75%. That run had
the placebo's caution.

### Bug 2: if the workload slows as its data grows, a process with no part in the jobs gets a large gain
**Input.** Each job adds 100 rows to a table in memory, and sums the table. `other` has nothing to do with it.

    tmp/main --job-log j --only other --target 400 -r api='python3 example/stage.py 0 a b --in-flight 8 --log j' \
      -r db='python3 db.py grow' -r other='sha256sum /dev/zero'

**The right answer** is "no clear effect" in each row, since `other` has a core of its own and shares nothing.
README.md doesn't ask for a workload whose rate is steady.

**What it did:**

    (control)           -     6   301.2           ±10.8%  ░░░
    other             50%     3   430.0           +42.8%  █████████████
    other             75%     3   606.5          +101.4%  ██████████████████████████████

    Target: 400 jobs/s is reached if other needed 50% less running time.

- The placebo's caution appears, but it blames "a timer, a disk or an unlisted process", and there's none.
- Longer trials don't help. A similar table gave +84% by default, and +91% with `--trial 10s --warm-up 5s`.
- A periodic cost does it too. With jobs of 10 ms and 300 ms more on every 100th, `other` got -6%, -19% and +16%,
  beside controls of ±0.2%. The caution then said that gains may be *understated*.

### Bug 3: jobs that complete in batches get rates that are far off, and a real gain is missed
**Input.** `api` takes 10 ms for each job. `db` completes them 100 at a time, and writes each one's line unbuffered.

    tmp/main --job-log j --only api -s 25 --target 120 \
      -r api='python3 example/stage.py 10 a b --in-flight 8' -r db='python3 db.py batch'

**The right answer** is controls of 100 jobs/s, which is all that `api` can do, and 133 at 25%, which reaches the
target. The tool says just that when the same jobs are logged one by one.

**What it did:**

    (control)           -     6    99.7           ±58.0%
    api               25%     3    81.2  no clear effect

    Target: no change was found that reaches 120 jobs/s.
    Control runs ranged from 53.4 to 111.3 jobs/s, so a change has to exceed that spread.

The workload is steady, but controls of the same length counted from 107 to 223 jobs. The figures vary from run to
run, and a second run missed the gain too, as did one with batches of 70. There's no caution, so it looks like a busy machine.

### Known gaps that could hurt a user, for the owner to decide
- **The placebo misses a timer that isn't the limit yet,** though README.md says that it's there to catch timers and
  fixed-rate load. Bug 1's command with `api` at 10 ms and `db.py wait` predicted 200 jobs/s at 50% and 382 at 75%,
  with no caution, and named a change for `--target 180`. With `api` really at 2.5 ms it did 110. A load generator that sends
  110 jobs/s to a stage of 10 ms also got 200 at 50%, with no caution. Such a workload is ordinary, so this is the worst gap.
- **More busy workers than cores overstate gains.** README.md asks for a core each only under "Plans", but single rows
  need it too. Two pools of eight processes, at 10 ms a job, got 328 and 417 jobs/s at 50% and 75%. They really did
  259 and 309. The placebo's caution appeared, and blamed timers or disks.
- **Crowds add up, but their caution goes by each command.** With 200 idle threads in each of four commands, a real
  gain of 33% was predicted at 19 to 25%. Two of three runs had no caution.

### Tried, with nothing else wrong
- Node, Java and Go stages in one circle: single rows and a plan came within 2% of the real rates.
- A thread for each job, at 13,000 jobs a second, with no error or discard. Partners under `script`, `strace` and `bash -m`.
- Deaths of an orphan, of a thread's child and of a process named `x) R (y`. Each discarded its trials.
- Clean-up on SIGTERM under `timeout`, under `setsid` and in a pipeline. Ctrl-C with five commands that ignore SIGTERM.
- The commands' environment, signal masks and limits, and `-` as a file's name.
- Not tried: processes of another user, and viewing the SVG, for lack of anything here that draws one.
