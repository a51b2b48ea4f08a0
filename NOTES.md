# Notes

## Open questions about the spec
- **What is "longstanding"?** Taken to mean that the test was also broken on the last earlier revision that ran it. Running a revision again doesn't make its own breakage longstanding.
- **Does a flaky test fail a build?** Not if it passed in that build. If every attempt there failed, the build fails, even though an earlier pass on that revision gets the test called flaky.
- **Does a longstanding failure fail a build?** Yes. The verdict names it apart, so a reader can choose to be more lenient.
- **Is a skip a result?** Yes. The verdict names the test, and it doesn't fail the build, even if every test was skipped.
- **How long are builds kept?** For good, since the spec doesn't say when one may be forgotten.
- **Should builds that overlap be judged again when they end?** They aren't. If a test fails on r1, then fails on r2, and then passes its retry on r1, r2's verdict says `longstanding`, where a moment later it would have said `new`. Nor does a failure become `flaky` when another build of its revision passes the test afterward.
- **Should a revision's ancestry count?** It doesn't. If r2 breaks a test, the branch is reset to r1, and r3 breaks it again, r3's failure is `longstanding`. `OPEN` would have to name a parent.
- **Should timeouts run while the server turns clients away?** They don't, since a late verdict is better than a wrong one. So a server that's full or can't save at least once in each timeout notices no dead worker until that stops, and even a client with no token can fill it.
- **Should a reader that hangs up lose its wait?** It doesn't, since that looks the same as a client that has closed its sending side and is still reading. So abandoned waits can fill the server for up to an hour.
- **Should a resent `LIST` keep a build open?** It doesn't, so a CI that spends a whole timeout resending its list finds the build ended.
- **Should an empty `TOKENS` stop the server from starting?** It starts, and is open to everyone, as with `TOKENS=$UNSET`.

## Rules that must always hold
1. A build never passes while a listed test has no result, or has failed in it without passing.
2. A test is called flaky only if it has both passed and failed on the same revision.
3. A worker's resent results are counted once.
4. A result that got `OK` is never lost or changed, even by a crash.
5. Once a build has ended, its verdict never changes.
6. A dead worker can't keep a build from ending, and a build doesn't end by itself while a live worker is at work.

## Other rules
- A suite's revisions are ordered by when each was first opened. The server knows nothing of their ancestry.
- "Earlier runs" are the results that the server had when the test's latest result in this build arrived. So of two builds that run at once, only the later to report a test is compared with the other.
- A test that was flaky on the previous revision, and only fails on this one, is a new failure.
- A test that was skipped or never ran on a revision is compared with the revision before that.
- A second outcome for the same attempt is refused, and the first stands.
- A result is refused unless the test is listed and that worker announced it. A refused result has no effect on the verdict.
- Only silence makes a worker lost, and a dropped connection doesn't. Any command of its own that gets `OK` or `OK duplicate` shows that it's alive.
- Silence is counted only while the server runs. Everyone's starts again after a restart, and whenever the server fails to save a command or has no room for a connection.
- `CLOSE` counts the workers that are still at work as lost. A lost worker doesn't fail a build by itself.
- A build that's never sealed ends as `incomplete` after a timeout with no new `LIST`.
- A list can't be empty, and a build's name can't be used again.
- A last line with no line ending is dropped, since a dying worker may have cut it short.
- A connection that's silent for an hour is closed.
