# Reviews

## 2027-01-07, of commit 46098e0
Tried through the built server, on four cores:
- Odd names and numbers, most of Unicode in a test's name, lines at the limit, and a last line cut short.
- A million tests, 10,000 open builds, 100,000 workers closed or dying at once, and 600 tests with 100 workers and 500 results each.
- Twelve kills and stops while three workers streamed and resent, a second server on the same data, data behind a link, and each data file cut short or removed.
- Reruns, overlapping builds, lines of 1,000 and 1,001 ancestors, wrong tokens, a full server, and slow or many readers.

No confirmed result was lost or counted twice, and no build passed with a test missing. Both bugs are in getting a large verdict.

### Bugs
**1. A reader that takes a large verdict slowly gets only part of it.**
- Input: on empty data, `OPEN b s r 600`, `LIST` 100,000 tests with names of 110 bytes, `SEAL` and `CLOSE`. Then send `VERDICT b`, and read steadily at 1,000 lines a second, which is about 120 KB. No other client is needed.
- Right answer: all 100,000 lines and `END`. The build has ended, the reader never stops reading, and the disk is fine. README.md gives `ERR down` only for a store that failed.
- What it did: after 62 seconds it had sent `OK incomplete listed=100000 …` and 62,000 tests. It then sent `ERR down` where the next test belonged, and hung up. A reader that doesn't check for `END` misses the other 38,000. A fast reader got it all straight afterward, in 0.2 seconds.
- Resending works on a quiet server, but needn't on a busy one. While other builds streamed in, that reader was cut off in 2 tries of 3. One that only paused for 5 seconds after the first line was cut off in 2 of 33, after 4,000 tests.

**2. When many readers wait for a large build, they get its status minutes late, or get `ERR down`.**
- Input: a build of 1,000,000 tests that have all passed, with its worker still at work. 200 readers each send `STATUS big 600`, as they would if each shard waited for the outcome. Then the worker sends `DONE`.
- Right answer: each gets `OK passed …` within seconds. It's the same line for all, one reader alone gets it in about a second, and both numbers are within the quotas.
- What it did: in one run, the last answer came after 95 seconds. In another, 178 of the 200 got `ERR down`, and resending took until 105 seconds after `DONE`.
- With 100,000 tests, 100 readers took 6 seconds and 500 took 39. Of 2,000, 1,076 got `ERR down`, and it took 59 seconds. Meanwhile other builds' workers were served, and a dead worker's build ended on time.

### For the owner to decide
README.md or NOTES.md allows each of these. Each was seen, and could hurt a user.
1. **A rerun can pass without running a test whose latest run failed.** `a` passes in b1, and only fails in b2, on the same revision. `REUSE b3 b2 a` gets `ERR nopass`, but `REUSE b3 b1 a` gets `OK`, and b3 is `passed` with `flaky 1 0 a`. The ticket says that a flaky test has to run again.
2. **A reused pass excuses a build's own failures.** `a` fails both its attempts in b4, and then `REUSE b4 b1 a` gets b4 `passed`. Without the `REUSE`, it fails. NOTES.md asks this too.
3. **Strangers with no token can keep a dead worker's build from ending.** With `TOKENS` set and 1,024 files, 460 connections sent nothing, and three more came each second. Every client with a token got in, yet a build with a timeout of 2 was still `running`, with `lost=0`, after 15 seconds. With no `TOKENS`, idle clients do the same, and keep everyone else out too.
4. **A build passes if every test was skipped,** as when a broken setup skips them all.
5. **A fresh breakage can be called longstanding.** `a` passes on main's m1, and fails on a pull request made from it. It then fails on main's m2, whose `PARENT` wasn't sent, and is `longstanding` there.
6. **A flaky test can be called new.** `a` fails in one build, and passes in another of that revision while the first still runs. The first ends with `new 0 1 a`, though `SINCE` says `OK unbroken`.
7. **A build can end while the CI is still streaming `REUSE`.** With a timeout of 2, four seconds of `ERR nopass` ended it as `incomplete`, and the next good `REUSE` got `ERR ended`.
8. **A worker that dies before a retry leaves no time for another.** If its failure was the last result missing, the build is `failed` as soon as it's lost, and a replacement gets `ERR ended`.
9. **A live worker that waits for a verdict on its own connection is lost.** With a timeout of 2, it sent `STATUS b 10` and then a `PING` each second. The pings waited behind the `STATUS`, and the build ended with `lost=1`.
10. **`SINCE` doesn't say when it ran out of line.** With a failure on the 1,001st ancestor and no runs in between, the test is `new`, and `first` is the revision itself.

## 2027-01-07, a second review, of commit fa9fcd8
Tried through the built server, on four cores, where the first review hadn't looked:
- 440,000 random requests against a new model, with the longest names and names that begin alike. The data went through kills, stops and upgrades from the servers before `PARENT` and `REUSE`, with builds still open. Every reply matched, and an older server refused newer data and left it whole.
- Writes that fail for 8 seconds and then work again, and a flipped bit in each data file. Neither gave a wrong answer.
- 1,001 revisions of 3,000 tests each, 200,000 ended builds, 8,000 workers connected at once, and 4,000 readers waiting on a build that's being reported.
- Odd values of `TOKENS`, CRLF, lines sent a byte at a time, and clients that close one side or stop in the middle of a line.
- Clients that share a connection, reconnect for each command, or poll between pings, while the store is busy.

It found one bug. The first review's two weren't tried again, and the code hasn't changed since.

### Bugs
**1. On a busy server, a live worker that shares a connection is lost, and its build fails for good. A list that's still being sent is ended in the same way.**
- Input, on empty data:
  1. For n from 0 to 999, send `PARENT s r{n+1} r{n}`, and run a build of `r{n}` in which `t` passes.
  2. Open and seal `slow`, on `r1000` of `s`, with 20,000 other tests. 100 workers announce 200 each.
  3. Open and seal `x` and `y`, each in a suite of its own, with a timeout of 5 and the one test `t`. In each, `w` announces `t` and fails attempt 1.
  4. On one connection, send `PING x w` and `PING y w` in turn, half a second apart. Read the replies, but don't wait for them.
  5. 3.2 seconds after the first ping, `slow`'s workers each stream their 200 failures, on connections of their own. That keeps the store busy for 20 to 40 seconds.
  6. When they've finished, stop pinging. Send `RESULT x w 2 pass t` and `DONE x w`, and the same for `y`.
- Right answer: every command gets `OK`, and both builds are `passed` with `lost=0`. Neither worker was silent for over a second. Rule 6 in NOTES.md says that a build doesn't end by itself while a live worker is at work, and a later line says that a command that's waiting for a busy store counts as in time. README.md allows streaming, and says only that a worker "usually" has its own connection.
- What it did: the `PING x w` that was sent at 4 seconds got `ERR ended` at about 40, and so did the retry's pass. `x` was `failed` with `lost=1`, and `y` passed. No client got `ERR busy` or `ERR down`.
- How often: 10 runs of 10 with four servers running at once, and 4 of 7 with one. It's a race, and didn't show in 7 runs that had more small clients and random timing. A worker with a connection of its own was never lost.
- A CI that lists two builds on one connection, as for two platforms, loses one too, against rule 9. Leave `x` and `y` unsealed, and send `LIST x t` and `LIST y t` in place of the pings. In 11 runs of 12, `SEAL x 1` then got `ERR ended`, and `x` was `incomplete`.
- It doesn't need parents or failures. With 1,000 workers each streaming 1,000 passes in place of steps 1, 2 and 5, a pinging worker was lost in 1 run of 3.

### For the owner to decide
Each was seen, and could hurt a user. README.md names the first two, and no document gives the last two.
1. **One pull request can hold up every build for minutes.** 1,001 revisions in a line had been built. The next had 100,000 failing tests that none of them ran, as after a rename that breaks the setup. From 500 workers, its results took 207 seconds, against 6 with no `PARENT`. Meanwhile another suite's `PING` waited up to 56 seconds, and a dead worker's build with a timeout of 5 took 89 to end.
2. **A build can pass though a worker reported a failure.** A worker passes `t`, starts over under the same name, and sends `RESULT b w 1 fail t`. That gets `ERR conflict`, and after `DONE` the build is `passed` with `flaky=0`. No reader can tell.
3. **A connection that pauses in the middle of a line is closed after 60 seconds, with no reply,** though its build's timeout was 3,600. A worker that writes in blocks would do that during a long test. NOTES.md gives only the limit of an hour.
4. **Stopping the server ends a reader's wait early, with an answer that looks normal.** One second into `VERDICT b 600`, SIGTERM got it `OK running …` and `END`, just as if its 600 seconds were up. A CI could give up on a healthy build at each deploy.
