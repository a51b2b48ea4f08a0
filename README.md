# Sharded test result collector

This is a TCP server for a test suite that runs on many workers at once, some of which may die partway through. Your CI sends it each build's full list of tests, and the workers stream their results, including retries. The server decides when the build is complete, and compares it with earlier runs of the same suite. Anyone can then ask for a verdict, which names the new failures, the longstanding failures, the flaky tests and the tests that never ran.

## Try it
Build the server, and start it. It keeps its builds in the folder `data`.

```
stet build
tmp/main --listen 127.0.0.1:7000 --data data
```

Paste this into another bash shell. The CI opens the build b1, of the suite `shop` at the revision 4f2a9c, and lists its three tests. The worker w1 runs two of them and retries one. The worker w2 never reports, so the CI closes the build and asks for its verdict. In real use, each worker would have a connection of its own.

```bash
exec 3<>/dev/tcp/127.0.0.1/7000
cat >&3 <<EOF
OPEN b1 shop 4f2a9c 60
LIST b1 cart adds up
LIST b1 login works
LIST b1 search sorts
SEAL b1 3
ASSIGN b1 w1 cart adds up
ASSIGN b1 w1 login works
ASSIGN b1 w2 search sorts
RESULT b1 w1 1 fail cart adds up
RESULT b1 w1 1 fail login works
RESULT b1 w1 2 pass login works
DONE b1 w1
CLOSE b1
VERDICT b1
EOF
sed '/^OK$/d; /^END$/q' <&3
```

Each command gets `OK`, which `sed` leaves out. So it prints just the verdict, where the numbers before a test's name are its passes and its failures:

```
OK failed listed=3 passed=0 new=1 longstanding=0 flaky=1 missing=1 skipped=0 lost=1
new 0 1 cart adds up
flaky 1 1 login works
missing 0 0 search sorts
lost w2
END
```

## What's proved, and what's only tested
Stet's compiler proves these rules for every sequence of requests:
- A build never passes while a listed test has no result. Nor does it pass if a test failed in it and no worker passed it there, unless an older server ended it.
- A test is called flaky only if it has both passed and failed on the same revision.
- A resent result is counted once, and no later request changes or removes a result.
- Once a build has ended, no later request or timeout changes its verdict.
- If the server is started with tokens, a connection can't read or change any build until its token has been accepted.

The proofs start from a parsed request and from data that began empty, and they trust Stet's library for data on disk. These things are only tested:
- Requests are parsed as they were written.
- What got `OK` survives a crash or a power failure.
- A dead worker's build ends in time, and a live worker isn't taken for dead while the server is busy.
- A reader can wait for a build to end, and then gets its whole verdict, however large that is.

`stet prove --thorough` checks the proofs, and `stet test --thorough --scripts` runs the tests. [The proofs in detail](#the-proofs-in-detail) gives every proved rule, with its limits.

# Reference
NOTES.md has the rules that must always hold, and some finer points that this page leaves out.

## The protocol
A request is a line of UTF-8, with one space between its fields. A test's name comes last, and may have spaces. You can stream requests without waiting, as long as you read the replies, which come in order.

| Who | Request | Meaning |
|-|-|-|
| CI | `OPEN build suite revision timeout` | Starts a build. It's compared with the suite's other builds, so use one suite for each platform. |
| CI | `LIST build test` | Adds a test to the full list. |
| CI | `SEAL build count` | Says that the list is whole, and has that many tests. Workers can then start. |
| CI | `REUSE build earlier test` | Gives the test one pass, taken from the build `earlier`. |
| CI | `CLOSE build` | Ends the build now, as it stands. This is optional. |
| CI | `PARENT suite revision parent` | Says what the revision was made from. For a merge, give the first parent. |
| Worker | `ASSIGN build worker test` | Announces a test that this worker will run. |
| Worker | `RESULT build worker attempt outcome test` | Reports `pass`, `fail` or `skip`. Number a test's attempts from 1. |
| Worker | `PING build worker` | Shows that it's alive during a long test. |
| Worker | `DONE build worker` | Says that it has nothing more to report. |
| Reader | `VERDICT build [seconds]` | Gets the verdict, after waiting up to that long for the build to end. |
| Reader | `STATUS build [seconds]` | The same, but just the first line. |
| Reader | `SINCE suite revision test` | Asks where a test broke. It never waits. |

A command's reply is `OK` once it's on disk, `OK duplicate` if the server already had it, or `ERR word`. src/replies.stet explains the words of a rejected command, which changes nothing. **If a connection drops, connect again and resend whatever you're unsure of.** A result is identified by its build, test, worker and attempt, so a worker that starts over needs a new name or new attempt numbers.

These replies close the connection: `ERR unknown` (not a command), `ERR long` (over 2,048 bytes), `ERR denied` (no good token), `ERR busy` (overloaded, or too many readers are waiting) and `ERR down` (the store failed, or the server is stopping). After the last two, wait a moment and resend. A `VERDICT` or `STATUS` whose wait is cut short by a stop gets only `ERR down`, so `running` after a wait means that its seconds were up.

## Tokens
Anyone who can connect can do anything, unless you set `TOKENS` to pairs such as `ci:SECRET,farm:SECRET2`. If `TOKENS` is set and empty, the server says so and exits with 2. With tokens, a connection has to begin with `AUTH SECRET`. All tokens have the same rights, and there's no TLS, so keep the server on a private network.

## When a build ends
- It ends as soon as every listed test has a result and no worker is still at work.
- A worker that's silent for `timeout` seconds is *lost*. Another can announce its tests, and it can come back itself until the build ends.
- Until its list is sealed, it ends after `timeout` seconds with no `LIST`. One that gets `OK duplicate` counts too.
- If tests are missing and nobody is at work, the build waits another `timeout` for a worker, and then ends. A `REUSE` that gets `OK` or `OK duplicate` starts that wait again, but no worker's timeout.
- A line that reached the server in time counts as in time, however long the server takes to get to it, and whoever shares its connection. So does one that's still in its sender's socket behind up to 4 MB of other lines, if that worker or CI has used the connection before.
- **But a line needn't count while it's held up behind its own connection's `VERDICT` or `STATUS`, or behind replies that its client isn't reading.** So wait for a verdict on a connection of its own.
- Every timeout starts again when the server can't save, or has no room for a connection. This can delay a verdict: no dead worker is noticed while that happens at least once in each timeout.

## Verdicts
A build's status is `listing` until it's sealed, and then `running`. Once it has ended, it's `failed` if a test failed in it and no worker passed it there, or else `incomplete` if a test has no result or the list was never sealed, or else `passed`. A skip is a result, so a build passes even if every test was skipped.

A verdict has a line for each test that didn't simply pass, with its passes and failures in this build, and then one for each lost worker.

| Line | The test |
|-|-|
| `new` | has only failed on this revision, and wasn't broken before |
| `longstanding` | has only failed on this revision, and on the nearest one in its lineage that ran it, or with no parent, on the last earlier one that did |
| `flaky` | has both passed and failed on this revision, in this build or with an earlier one |
| `missing` | has no result |
| `skipped` | was only skipped |

A revision *ran* a test if it passed or failed in any build of that suite and revision. [Pull requests](#pull-requests) explains parents and lineages.

A test is judged when its latest result arrives. What another build reports after that doesn't change its finding, even if this build is still running, and nor does a later `PARENT`.

## Large verdicts
**A reader that keeps reading gets an ended build's whole verdict,** however large it is. It may stall for up to an hour, and then its connection is reset. The server only sees progress every 360 KB or so, so the slowest that it can read is that much in an hour.

A verdict on a build that hasn't ended shows one moment. If it has up to 32 MB, which is 250,000 lines with names of 110 bytes, it can be read just as slowly. **A longer one can stop partway with `ERR down`** if it takes over a minute to read. While other builds stream in, 10 seconds can be too long, and so can a stall of one second. While the server is short of memory, that goes for any over 64 KB. So check for `END`, and ask again once the build has ended.

## Reruns
To run only what didn't pass, the CI opens and seals a new build of the same suite and revision, sends a `REUSE` for each test, and hands the refused ones to workers. Here b7 is closed with `cart` passed and `login` missing, and b8 finishes the job:

```bash
exec 3<>/dev/tcp/127.0.0.1/7000
cat >&3 <<EOF
OPEN b7 shop 9d31e0 60
LIST b7 cart
LIST b7 login
SEAL b7 2
ASSIGN b7 w cart
RESULT b7 w 1 pass cart
CLOSE b7
OPEN b8 shop 9d31e0 60
LIST b8 cart
LIST b8 login
SEAL b8 2
REUSE b8 b7 cart
REUSE b8 b7 login
ASSIGN b8 w login
RESULT b8 w 1 pass login
DONE b8 w
VERDICT b8
EOF
sed '/^OK$/d; /^END$/q' <&3
```

The second `REUSE` is refused, and b8 passes:

```
ERR nopass
OK passed listed=2 passed=2 new=0 longstanding=0 flaky=0 missing=0 skipped=0 lost=0
END
```

A reused pass is a result that belongs to no worker, and can be reused in turn. If it was the last one missing, and no worker is at work, the build ends at once. It's judged like any other pass, so the test is `flaky` if it has failed on that revision since, or fails in this build. But it excuses no failure in this build, which only a worker's pass does. A build that an older server ended as `passed` on such a pass keeps that verdict.

The reply to `REUSE` is the first of these that applies. A refusal here changes nothing, and leaves the connection open.

| Reply | When |
|-|-|
| `ERR bad` | A field is missing or malformed. |
| `ERR nobuild` | Either build is unknown. |
| `ERR unsealed` | `build`'s list isn't sealed. |
| `ERR unlisted` | The test isn't on that list. |
| `OK duplicate` | The test already has a reused pass in `build`, from any build. |
| `ERR nopass` | `earlier` hasn't ended, or its verdict doesn't count the test as `passed`. So a flaky or skipped test has to run again. |
| `ERR ended` | `build` has ended, so its verdict can't change. |
| `ERR mismatch` | `earlier` is of another suite or revision, so its pass says nothing of this code. |
| `ERR quota` | The test already has 500 results in `build`. |
| `OK` | The pass is on disk. |

Like any command, it can also get `ERR long`, `ERR denied`, `ERR busy` or `ERR down`, which close the connection.

## Pull requests
A revision's *lineage* is its parent, that one's parent, and so on, for **1,000 ancestors at most**. A revision with a parent is compared only with its lineage, and if nothing there ran the test, a failure is `new`. One with no parent is compared with all those opened before it.

Here `cart` fails and `login` passes on main's revision m1. A pull request's revision a1 is made from m1, and both tests fail there:

```bash
exec 3<>/dev/tcp/127.0.0.1/7000
cat >&3 <<EOF
OPEN main1 linux m1 60
LIST main1 cart
LIST main1 login
SEAL main1 2
ASSIGN main1 w cart
ASSIGN main1 w login
RESULT main1 w 1 fail cart
RESULT main1 w 1 pass login
DONE main1 w
PARENT linux a1 m1
OPEN pr7 linux a1 60
LIST pr7 cart
LIST pr7 login
SEAL pr7 2
ASSIGN pr7 w cart
ASSIGN pr7 w login
RESULT pr7 w 1 fail cart
RESULT pr7 w 1 fail login
DONE pr7 w
SINCE linux a1 login
SINCE linux a1 cart
VERDICT pr7
EOF
sed '/^OK$/d; /^END$/q' <&3
```

Only `login` is the pull request's own breakage. The answers would be the same whatever other pull requests had been built in between:

```
OK broken first=a1 good=m1
OK broken first=m1
OK failed listed=2 passed=0 new=1 longstanding=1 flaky=0 missing=0 skipped=0 lost=0
longstanding 0 1 cart
new 0 1 login
END
```

Links may come in any order, and neither revision need ever be built. But send them before the results that they should count for. A parent can't be changed, so another gets `ERR conflict`, and one that would make a revision its own ancestor gets `ERR cycle`.

`SINCE` goes by the links and results known now, so building a revision in between narrows its answer.

| Reply | The test |
|-|-|
| `ERR norun` | didn't run on that revision, or it, the suite or the revision is unknown |
| `OK unbroken` | has passed on it, even if it has also failed |
| `OK broken first=F good=G` | has only failed on it. G is the nearest in the lineage on which it has passed. F is the farthest before G on which it has failed, or else the revision itself |
| `OK broken first=F` | the same, but it has passed nowhere in the lineage, so the whole lineage counts |

## Quotas
A build has up to 1,000,000 tests and 10,000 workers, and a test up to 100 workers and 500 results, counting a reused pass. At once, 10,000 builds can be open and 100,000 workers at work. A test's name has up to 1,024 bytes, and any other name up to 128 of printable ASCII. A test's name can't have a space at either end, a control character such as a tab, or a mark that changes the direction of text. A timeout or a wait is 1 to 3,600 seconds.

## Connections and waiting readers
The server takes a little under half as many connections as `ulimit -Hn` allows open files. Waiting readers may hold half of those connections, rounded down, which is 224 of 448 with 1,024 files. When that many are waiting, a `VERDICT` or `STATUS` that would have to wait gets `ERR busy` at once, and its connection is closed. **A refused reader can still ask without waiting,** by leaving out the seconds. Nor does one need a place if its build has ended or doesn't exist.

A reader's place is free as soon as its wait is over. One that closes its sending side still gets its answer, and one that hangs up looks the same, so it keeps its place too. Connections that aren't waiting can still fill the server, such as idle ones, or ones that go on sending after a refusal.

## Memory for verdicts
The server reads up to 32 MB of a verdict into memory before it sends any, and readers who ask the same thing about a build share that copy. It keeps the latest copies for later readers, **up to 96 MB in all.** A reader holds on to its copy until the verdict has been sent, so **each slow reader with a different copy can take about 33 MB more.** While a copy is being made, it can take three times its size for a moment. The total has no fixed limit, but once memory is short, the server reads ahead only 64 KB and up to 1,000 more lines.

## Speed
These times are from a four-core machine.

| Job | Time |
|-|-|
| 100 workers report 100,000 tests | about 6 seconds |
| A reader gets that build's verdict | 0.3 seconds |
| A rerun reuses 100,000 passes, or a million | about 5 seconds, or up to a minute |
| 200 readers who were waiting for a build of a million tests all get its verdict | a second or two after its end |
| The CI sends a chain of 100,000 parents, in either order | about 3 seconds |
| A failure is judged, and none of 1,000 built ancestors ran the test | 1 to 5 ms |

A failure takes a read for each built ancestor, up to the nearest that ran the test, and other builds' commands wait meanwhile. Ancestors that were never built don't slow a build.

## Data and upgrades
Builds are kept on disk for good. Data from any older server still opens. Its builds count as runs, and their passes can be reused. But an older server may not be able to open this one's data, so take a backup if you may go back.

## The proofs in detail
Every rule here has these limits:
- It starts from a parsed request. Parsing, the word after `ERR`, and that a resent command other than `RESULT` gets `OK duplicate` are only tested.
- It assumes that the store, Stet's library for data on disk, does what it claims. That what was saved survives a crash is only tested.
- It says what's true when the server answers. It doesn't rule out a panic, a long wait or `ERR down`.
- Rules about counts, history, parents and endings hold for data that began empty. Every change is proved to keep them true, but data on disk isn't checked against them.

**Commands**
- A command other than `OPEN` gets `OK` exactly if it's new, valid and within the quotas, as src/acceptance.stet spells out. That a valid `OPEN` is accepted, and its quota, are only tested.
- A command that gets `OK` or `OK duplicate` has been recorded, and a rejected one changes nothing.
- Streamed commands are saved in batches. A batch's commands are carried out once each and in order, and get no reply until the store has said that they're saved. Gathering the lines into a batch is only tested.
- A resent result gets `OK duplicate`, and changes neither the results nor the history. A new one adds no result but itself, and counts once.
- Only `RESULT` gives a test a worker's result, only `REUSE` gives it a reused pass, and only `SEAL` seals a list. No other command does, and nor does a timeout.
- No change removes a listed test, or alters or removes a result. None alters a build that has ended, its tests or its lost workers. These are also checked at run time, before each save.
- If `TOKENS` is set, whatever its value, a connection can't read or change any build until Stet's library has accepted its token. Reading that value, and refusing a bad one, are only tested.

**When a build ends**
- A build's counts of its listed tests, and of those that have a result, are right.
- A sealed build has ended as soon as every listed test has a result and no worker is at work. No build that has ended has a worker at work.
- No command but `CLOSE` ends a build sooner than that, or stops a worker other than its sender. `CLOSE` adds to the lost workers just those that were at work.
- A resent `OPEN` or `CLOSE` changes nothing, and nor does a resent `LIST` or `SEAL` once the build is sealed or has ended.

**Timeouts**

A *watchdog* looks at the open builds once a second, and gives up on workers and builds that have gone silent.
- Of those that it looks at, it picks exactly the ones that it has found silent `timeout` times in a row.
- When it gives up on a worker, that one is lost, the others stay at work, and the build ends only if it's then complete. When it gives up on a build with no worker at work, the build ends.
- It spares a worker that has had an `ASSIGN`, `RESULT` or `PING` confirmed since it looked, even a resend.
- It spares a build that has had a `REUSE` confirmed since it looked, or a `LIST` or `SEAL` while it was still listing, even a resend.

**How long any of this takes is only tested.** That includes that a dead worker's build ends in the time given above, that a build waits a whole timeout after each `LIST`, `REUSE` or `SEAL`, that timeouts start again when the server can't save or is full, and that a line that has arrived counts as in time. It's also only tested that no other worker is marked as lost, and that one that comes back no longer is.

**Flaky, new and longstanding**
- The history says that a test has passed or failed on a revision exactly if a build of that suite and revision has such a result. A newly opened revision comes after the suite's others, and keeps its place.
- A test is judged whenever it gets a result, against all the results that the server has by then. If it has passed or failed in this build, it's `flaky` exactly if its revision has both a pass and a failure for it. It's `new` or `longstanding` exactly if it has failed in this build and never passed on the revision.
- If its revision has a parent by then, such a failure is `longstanding` exactly if the test failed, and never passed, on the nearest of its first 1,000 ancestors that ran it.
- With no parent, it's `longstanding` exactly if the test failed, and never passed, on the last earlier revision that ran it. That the store's search returns just the earlier revisions is only tested, in src/history.tests.

**Reused passes**
- `REUSE` gets `OK` exactly if none of the other replies in its table applies. So `earlier` has ended, and its verdict counts the test as `passed`, though the test may have failed in another build since.
- It then gives that test exactly one more pass, and changes no other test. Once a test has a reused pass it keeps it, and a later `REUSE` of it changes neither the results nor the history.
- It never makes a test count as having passed on a suite and revision where it hadn't.
- It changes no worker, and starts no worker's timeout again. It ends no build but its own, and that only if it's then complete.

**Parents, and where a test broke**
- No change alters or removes a parent, which is also checked before each save. No revision is its own ancestor, at any distance.
- `PARENT` gets `OK` exactly if the revision has no parent, and wouldn't become its own ancestor. It adds just that link, and changes no build, worker or test, nor the order of opening. No other command adds a link.
- The reply that's worked out for `SINCE` is as its table gives it, going by the builds' own results. The test has failed, and never passed, on the revision that it names as `first`. Sending that reply is only tested.

**What a reader gets**
- An ended build's status is `passed` exactly when it was sealed, every listed test has a result, and each one that failed in it was also passed in it by a worker. A skip and a reused pass count as results. Only in a build that an older server ended does a reused pass excuse a failure. The other statuses are as given above.
- A verdict that reaches `END` shows the build at one moment: the status, the count of each finding, a line for each test that didn't simply pass, with its passes and failures, and a line for each lost worker. The lines come once each, in order of name, and the counts add up to `listed`. An ended build's pages may be read at different times, so this assumes that the store never goes back to an older state.
- Once a build has ended, no change alters a byte of its verdict.
- Readers share verdicts. An older one that passes the check for being up to date says just what a new one would. That the check is made before each use is only tested.

**That a verdict arrives whole is only tested.** So is waiting for a build to end, and what a stop does to that. So are the limit on waiting readers, and that they keep no worker out and no build from ending.

## The tests
A module's tests are beside it in src/, in a file such as commands.tests. src/model.tests compares the replies and verdicts with a plain model's. src/main.tests and src/scenes/ run the whole server on a simulated network, disk and clock, with faults and with clients that race.

These scripts run the built server, and share test/harness.py:

| Script | What it does |
|-|-|
| test/load.py | It runs large builds and a rerun, with a kill in between. |
| test/ancestry.py | It times long chains of parents, and a build with a long lineage. |
| test/backlog.py | It keeps the store busy while workers ping. |
| test/streams.py | It streams until the sockets are full. |
| test/crowd.py | It crowds the server with clients while a worker tries to get through. |
| test/waits.py | It sends more waiting readers than there's room for. |
| test/outcome.py | It has many readers wait for a large build. |
| test/tokens.py | It starts the server with an empty `TOKENS`, and with none. |
| slow/readers.py | It reads large verdicts slowly. This one is run by hand. |

## The code
- main.stet starts the server, and talk.stet handles a connection. inbox.stet reads and batches its lines, and protocol.stet parses them.
- commands.stet applies commands to the tables in state.stet, whose rows are in builds.stet, entries.stet, history.stet and ancestry.stet.
- verdicts.stet works out what readers are told, and drafts.stet reads that ahead and shares it among them.
- watchdog.stet notices silence. backlog.stet has it wait for the lines that have arrived, and progress.stet works out when a connection has carried those out.

These files are only for the proofs:

| File | What it says |
|-|-|
| invariants.stet | What every change keeps true. It joins up the next six. |
| counters.stet | A build's counters agree with its tests. |
| endings.stet | When a build ends, and who is lost. |
| silence.stet | A worker or a build that has been heard from isn't taken for silent. |
| runs.stet | The history forgets no run. |
| links.stet | Parents are kept, and the cache of lineages is up to date. |
| findings.stet | A test's finding follows from all the results. |
| families.stet | The links have no cycle, and just those that would make one are refused for it. |
| breakages.stet | What `SINCE` has to name. |
| sources.stet | Only `RESULT` and `REUSE` add a result, and only `SEAL` seals a list. |
| acceptance.stet | Which commands have to be accepted. |
| verdict_text.stet | What a verdict has to say. |
