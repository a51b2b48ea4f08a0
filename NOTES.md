# Notes

## Open questions about the spec
None.

## Rules that must always hold
1. A build never passes while a listed test has no result, or has failed in it and no worker has passed it there. A reused pass doesn't count for that, except in a build that an older server had already ended, by rule 5.
2. A test is called flaky only if it has both passed and failed on the same revision.
3. A worker's resent results are counted once.
4. A result that got `OK` is never lost or changed, even by a crash.
5. Once a build has ended, its verdict never changes.
6. A dead worker can't keep a build from ending, and a build doesn't end by itself while a live worker is at work.
7. Waiting readers alone never keep a worker out, or a dead worker's build from ending.
8. A server that's started with `TOKENS` set never serves a client that has no good token.
9. A build doesn't end by itself while its list is still being sent or resent, with less than a timeout between lines. That lasts until the list is sealed.
10. Once a revision has a parent, its later results are judged only by itself and its line, which is its nearest 1,000 ancestors.
11. A parent that got `OK` is never lost or changed, and no revision is its own ancestor.
12. `SINCE` never names as `first` a revision on which the test has passed, or has no failure.
13. A pass is reused only from a build that has ended, and counts that test as `passed`. It's never reused from another suite or revision.
14. However often `REUSE` is sent, it gives a test at most one pass in a build.
15. However busy the server is, a worker or a list whose lines arrive in time isn't taken for silent, even on a shared connection. README.md gives the lines that needn't count.
16. On a healthy server, a reader that keeps reading gets an ended build's whole verdict.

## Other rules
- A failure is longstanding if the test was also broken on the nearest revision in its line that ran it, or with no parent, on the last earlier one that did. It still fails the build. Running a revision again doesn't make its own breakage longstanding.
- A flaky test doesn't fail a build if a worker passed it there, or it didn't fail there. If every attempt there failed, the build fails, even though an earlier or a reused pass gets the test called flaky.
- A skip is a result. It doesn't fail the build, even if every test was skipped.
- Builds are kept for good.
- A suite's revisions are ordered by when each was first opened, and `PARENT` gives none a place. One with no parent is compared with all those opened before it, even those that have a parent, so a fresh breakage there can be called longstanding.
- `SINCE` goes by the links and results known now, and never by the order of opening, so it can disagree with a verdict.
- "Earlier runs" are the results that the server had when the test's latest result in this build arrived. So of two builds that run at once, only the later to report a test is compared with the other. Builds that overlap aren't judged again.
- A later `PARENT` or a resent result doesn't judge a test again. Any new result does, even a skip.
- A test that was flaky on the previous revision, and only fails on this one, is a new failure.
- A test that was skipped or never ran on a revision is compared with the revision before that.
- A second outcome for the same attempt is refused, and the first stands.
- A result is refused unless the test is listed and that worker announced it. A refused result has no effect on the verdict.
- Only silence makes a worker lost, and a dropped connection doesn't. Any command of its own that gets `OK` or `OK duplicate` shows that it's alive.
- Silence is counted only while the server runs, and not once it's stopping. Everyone's starts again after a restart, and whenever the server fails to save a command or has no room for a connection.
- When a timeout runs out, the server first carries out the commands for that build that have arrived, and whatever is ahead of them. So a backlog delays giving up on anyone.
- `CLOSE` counts the workers that are still at work as lost. A lost worker doesn't fail a build by itself.
- A build that's never sealed ends as `incomplete` after a timeout with no `LIST`, new or resent. A resent `OPEN`, a rejected command and a reader's request don't start its timeout again.
- Once a list is sealed, a resent `LIST` or `SEAL` starts no timeout again, and once the build has ended, they change nothing.
- `PARENT` starts no timeout again.
- A refused `REUSE` starts no timeout again, so a build with no worker at work can end during a long run of refusals.
- A list can't be empty, and a build's name can't be used again.
- A last line with no line ending is dropped, since a dying worker may have cut it short.
- Refusing a reader because too many are waiting starts nobody's timeout again.
- A refused reader that goes on sending isn't a waiting reader. Its connection takes up to 8 seconds to close, so some hundreds of them can fill a server with 1,024 files, as idle clients can.
- A connection that's silent for an hour is closed.
