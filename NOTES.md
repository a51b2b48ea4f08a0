# Notes

## Open questions about the spec
- **Does a refused reader that goes on sending count as a waiting reader?** Taken not to. Its connection takes up to 8 seconds to close, so some hundreds of them can fill a server with 1,024 files, as idle clients can.

## Rules that must always hold
1. A build never passes while a listed test has no result, or has failed in it without passing.
2. A test is called flaky only if it has both passed and failed on the same revision.
3. A worker's resent results are counted once.
4. A result that got `OK` is never lost or changed, even by a crash.
5. Once a build has ended, its verdict never changes.
6. A dead worker can't keep a build from ending, and a build doesn't end by itself while a live worker is at work.
7. Waiting readers alone never keep a worker out, or a dead worker's build from ending.
8. A server that's started with `TOKENS` set never serves a client that has no good token.
9. A build doesn't end by itself while its list is still being sent or resent, with less than a timeout between lines. That lasts until the list is sealed.

## Other rules
- A failure is longstanding if the test was also broken on the last earlier revision that ran it, and it fails the build. Running a revision again doesn't make its own breakage longstanding.
- A flaky test that passed in the build doesn't fail it. If every attempt there failed, the build fails, even though an earlier pass on that revision gets the test called flaky.
- A skip is a result. It doesn't fail the build, even if every test was skipped.
- Builds are kept for good.
- A suite's revisions are ordered by when each was first opened. The server knows nothing of their ancestry, so after a branch is reset, a fresh breakage can be called longstanding.
- "Earlier runs" are the results that the server had when the test's latest result in this build arrived. So of two builds that run at once, only the later to report a test is compared with the other. Builds that overlap aren't judged again.
- A test that was flaky on the previous revision, and only fails on this one, is a new failure.
- A test that was skipped or never ran on a revision is compared with the revision before that.
- A second outcome for the same attempt is refused, and the first stands.
- A result is refused unless the test is listed and that worker announced it. A refused result has no effect on the verdict.
- Only silence makes a worker lost, and a dropped connection doesn't. Any command of its own that gets `OK` or `OK duplicate` shows that it's alive.
- Silence is counted only while the server runs. Everyone's starts again after a restart, and whenever the server fails to save a command or has no room for a connection.
- `CLOSE` counts the workers that are still at work as lost. A lost worker doesn't fail a build by itself.
- A build that's never sealed ends as `incomplete` after a timeout with no `LIST`, new or resent. A resent `OPEN`, a rejected command and a reader's request don't start its timeout again.
- Once a list is sealed, a resent `LIST` or `SEAL` starts no timeout again, and once the build has ended, they change nothing.
- A list can't be empty, and a build's name can't be used again.
- A last line with no line ending is dropped, since a dying worker may have cut it short.
- Refusing a reader because too many are waiting starts nobody's timeout again.
- A connection that's silent for an hour is closed.
