# Notes

## Open questions about the spec
- **What is "longstanding"?** Taken to mean that the test was also broken on the last earlier revision that ran it. Running a revision again doesn't make its own breakage longstanding.
- **Does a flaky test fail a build?** Not if it passed in that build. If every attempt there failed, the build fails, even though an earlier pass on that revision gets the test called flaky.
- **Does a longstanding failure fail a build?** Yes. The verdict names it apart, so a reader can choose to be more lenient.
- **Is a skip a result?** Yes. The verdict names the test, and it doesn't fail the build, even if every test was skipped.
- **How long are builds kept?** For good, since the spec doesn't say when one may be forgotten.

## Rules that must always hold
1. A build never passes while a listed test has no result, or has failed in it without passing.
2. A test is called flaky only if it has both passed and failed on the same revision.
3. A worker's resent results are counted once.
4. A result that got `OK` is never lost or changed, even by a crash.
5. Once a build has ended, its verdict never changes.
6. A dead worker can't keep a build from ending, and a build doesn't end by itself while a live worker is at work.
