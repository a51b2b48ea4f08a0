# Notes

## Open questions about the spec
None.

## Rules that must always hold
1. A build never passes while a listed test has no result, or has failed in it and no worker has passed it there. A reused pass doesn't count as a worker's, except in a build that an older server had already ended, by rule 5.
2. A test is called flaky only if it has both passed and failed on the same revision.
3. A worker's resent results are counted once, and however often `REUSE` is sent, it gives a test at most one pass in a build.
4. A result or a parent that got `OK` is never lost or changed, even by a crash.
5. Once a build has ended, its verdict never changes.
6. A build doesn't end by itself while a live worker is at work, or while its unsealed list is being sent or resent with less than a timeout between lines. That holds however busy the server is, and even on a shared connection: nobody whose lines arrive in time is taken for silent. README.md gives the lines that needn't count.
7. A dead worker can't keep a build from ending. Waiting readers alone never keep it from ending either, or keep a worker out.
8. A server that's started with `TOKENS` set never serves a client that has no good token.
9. Once a revision has a parent, its later results are judged only by itself and its nearest 1,000 ancestors. No revision is its own ancestor.
10. `SINCE` never names as `first` a revision on which the test has passed, or has no failure.
11. A pass is reused only from a build of the same suite and revision that has ended, and that counts the test as `passed`.
12. On a healthy server, a reader that keeps reading gets an ended build's whole verdict.

## Other rules
**Lists and results**
- A list can't be empty, and a build's name can't be used again.
- Names are compared byte for byte, and a verdict's lines are in the order of their names' bytes. A number has only digits, so `060` is 60 and `+2` is refused.
- A result is refused unless the test is listed and that worker announced it. A second outcome for the same attempt is refused too, and the first stands.

**Judging**
- Any new result gets its test judged again, even a skip, but a resent one doesn't. So of two builds that run at once, only the later to report a test is compared with the other.
- A suite's revisions are ordered by when each was first opened, so running one again doesn't make its own breakage longstanding. One with no parent is compared even with earlier ones that have a parent, so a fresh breakage there can be called longstanding.
- `SINCE` never goes by the order of opening, so it can disagree with a verdict.

**Silence**
- Only silence or `CLOSE` makes a worker lost, and a dropped connection doesn't. Any command of its own that gets `OK` or `OK duplicate` shows that it's alive. A lost worker doesn't fail a build by itself.
- No timeout starts again for a rejected command, a `PARENT`, a resent `OPEN`, a resent `LIST` or `SEAL` once the list is sealed, or a reader's request, even one that's refused because too many are waiting. So a build with no worker at work can end during a long run of refused `REUSE`s.
- Silence is counted only while the server runs, and not once it's stopping. Everyone's starts again after a restart.
- When a timeout runs out, the server first carries out the commands for that build that have arrived, and whatever is ahead of them. So a backlog delays giving up on anyone.

**Connections**
- A line may end in LF or CR LF, which doesn't count toward its 2,048 bytes. A last line with no line ending is dropped, since a dying worker may have cut it short.
- A connection is closed with no reply if it's silent for an hour, or if it pauses in the middle of a line, and 60 seconds pass before the line is whole.
- A client may leave its replies unread for 60 seconds. Once it has sent a `VERDICT` or `STATUS`, that's an hour for the rest of its connection.
- `AUTH` gets `ERR unknown` unless it's a connection's first line and the server has tokens.
- A refused reader that goes on sending isn't a waiting reader. Its connection takes up to 8 seconds to close, so some hundreds of them can fill a server with 1,024 files, as idle clients can.
