# Notes

## Open questions about the spec
- **What is "longstanding"?** Taken to mean that the test was also broken on the last earlier revision that ran it. Running a revision again doesn't make its own breakage longstanding.
- **Does a flaky test fail a build?** Not if it passed in that build. If every attempt there failed, the build fails, even though an earlier pass on that revision gets the test called flaky.
- **Does a longstanding failure fail a build?** Yes. The verdict names it apart, so a reader can choose to be more lenient.
- **Is a skip a result?** Yes. The verdict names the test, and it doesn't fail the build, even if every test was skipped.
- **How long are builds kept?** For good, since the spec doesn't say when one may be forgotten.

## Rules that must always hold
1. A build never passes while a listed test has no result, or has failed in it without passing.
2. A test is called flaky only if it has both passed and failed on the same revision.
3. A worker's resent results are counted once.
4. A result that got `OK` is never lost or changed, even by a crash.
5. Once a build has ended, its verdict never changes.
6. A dead worker can't keep a build from ending, and a build doesn't end by itself while a live worker is at work.

## Other rules
- A suite's revisions are ordered by when each was first opened. The server knows nothing of their ancestry.
- "Earlier runs" are the results that the server had when the test's latest result in this build arrived. So of two builds that run at once, only the later to report a test is compared with the other.
- A test that was flaky on the previous revision, and only fails on this one, is a new failure.
- A test that was skipped or never ran on a revision is compared with the revision before that.
- A second outcome for the same attempt is refused, and the first stands.
- A result is refused unless the test is listed and that worker announced it. A refused result has no effect on the verdict.
- Only silence makes a worker lost, and a dropped connection doesn't. Any command of its own that gets `OK` or `OK duplicate` shows that it's alive.
- Silence is counted only while the server runs. Everyone's starts again after a restart, and whenever the server fails to save a command or has no room for a connection.
- `CLOSE` counts the workers that are still at work as lost. A lost worker doesn't fail a build by itself.
- A build that's never sealed ends as `incomplete` after a timeout with no new `LIST`.
- A list can't be empty, and a build's name can't be used again.
- A last line with no line ending is dropped, since a dying worker may have cut it short.
- A connection that's silent for an hour is closed.
