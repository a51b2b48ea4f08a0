# Reviews

## 2027-01-07, of commit 46098e0
Tried through the built server, on four cores:
- Odd names and numbers, most of Unicode in a test's name, lines at the limit, and a last line cut short.
- A million tests, 10,000 open builds, 100,000 workers closed or dying at once, and 600 tests with 100 workers and 500 results each.
- Twelve kills and stops while three workers streamed and resent, a second server on the same data, data behind a link, and each data file cut short or removed.
- Reruns, overlapping builds, lines of 1,000 and 1,001 ancestors, wrong tokens, a full server, and slow or many readers.

No confirmed result was lost or counted twice, and no build passed with a test missing. Both bugs are in getting a large verdict.

### Bugs
**1. A reader that takes a large verdict slowly gets only part of it.**
- Input: on empty data, `OPEN b s r 600`, `LIST` 100,000 tests with names of 110 bytes, `SEAL` and `CLOSE`. Then send `VERDICT b`, and read steadily at 1,000 lines a second, which is about 120 KB. No other client is needed.
- Right answer: all 100,000 lines and `END`. The build has ended, the reader never stops reading, and the disk is fine. README.md gives `ERR down` only for a store that failed.
- What it did: after 62 seconds it had sent `OK incomplete listed=100000 …` and 62,000 tests. It then sent `ERR down` where the next test belonged, and hung up. A reader that doesn't check for `END` misses the other 38,000. A fast reader got it all straight afterward, in 0.2 seconds.
- Resending works on a quiet server, but needn't on a busy one. While other builds streamed in, that reader was cut off in 2 tries of 3. One that only paused for 5 seconds after the first line was cut off in 2 of 33, after 4,000 tests.

**2. When many readers wait for a large build, they get its status minutes late, or get `ERR down`.**
- Input: a build of 1,000,000 tests that have all passed, with its worker still at work. 200 readers each send `STATUS big 600`, as they would if each shard waited for the outcome. Then the worker sends `DONE`.
- Right answer: each gets `OK passed …` within seconds. It's the same line for all, one reader alone gets it in about a second, and both numbers are within the quotas.
- What it did: in one run, the last answer came after 95 seconds. In another, 178 of the 200 got `ERR down`, and resending took until 105 seconds after `DONE`.
- With 100,000 tests, 100 readers took 6 seconds and 500 took 39. Of 2,000, 1,076 got `ERR down`, and it took 59 seconds. Meanwhile other builds' workers were served, and a dead worker's build ended on time.

### For the owner to decide
README.md or NOTES.md allows each of these. Each was seen, and could hurt a user.
1. **A rerun can pass without running a test whose latest run failed.** `a` passes in b1, and only fails in b2, on the same revision. `REUSE b3 b2 a` gets `ERR nopass`, but `REUSE b3 b1 a` gets `OK`, and b3 is `passed` with `flaky 1 0 a`. The ticket says that a flaky test has to run again.
2. **A reused pass excuses a build's own failures.** `a` fails both its attempts in b4, and then `REUSE b4 b1 a` gets b4 `passed`. Without the `REUSE`, it fails. NOTES.md asks this too.
3. **Strangers with no token can keep a dead worker's build from ending.** With `TOKENS` set and 1,024 files, 460 connections sent nothing, and three more came each second. Every client with a token got in, yet a build with a timeout of 2 was still `running`, with `lost=0`, after 15 seconds. With no `TOKENS`, idle clients do the same, and keep everyone else out too.
4. **A build passes if every test was skipped,** as when a broken setup skips them all.
5. **A fresh breakage can be called longstanding.** `a` passes on main's m1, and fails on a pull request made from it. It then fails on main's m2, whose `PARENT` wasn't sent, and is `longstanding` there.
6. **A flaky test can be called new.** `a` fails in one build, and passes in another of that revision while the first still runs. The first ends with `new 0 1 a`, though `SINCE` says `OK unbroken`.
7. **A build can end while the CI is still streaming `REUSE`.** With a timeout of 2, four seconds of `ERR nopass` ended it as `incomplete`, and the next good `REUSE` got `ERR ended`.
8. **A worker that dies before a retry leaves no time for another.** If its failure was the last result missing, the build is `failed` as soon as it's lost, and a replacement gets `ERR ended`.
9. **A live worker that waits for a verdict on its own connection is lost.** With a timeout of 2, it sent `STATUS b 10` and then a `PING` each second. The pings waited behind the `STATUS`, and the build ended with `lost=1`.
10. **`SINCE` doesn't say when it ran out of line.** With a failure on the 1,001st ancestor and no runs in between, the test is `new`, and `first` is the revision itself.
