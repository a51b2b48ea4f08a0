// Lets the watchdog wait for the lines that have arrived, and haven't been carried out yet.
//
// One of those may be a sign of life. It can be waiting for a busy store, which may run the
// watchdog's change first, or lie unread behind a line that is. So before the watchdog gives up on
// anyone, it holds a *round*:
//
// 1. It begins the round, and names its *suspects*, who are those that it's about to give up on.
// 2. Every connection is now *behind*. It has *caught up* once it has carried out each line for a
//    suspect's build that was on its way when the round began. Later lines aren't waited for, so a
//    steady stream can't hold the round up. Each connection works this out as it reads its next
//    lines (progress.stet).
// 3. A connection that's behind is a *straggler* while it's busy: it reports each line that it
//    reads, and holds a *ticket* while it waits for the store. One that stands still anywhere else
//    isn't, since it's idle, or its client is waiting for a verdict or isn't reading.
// 4. The round is over when the watchdog has found no straggler several times in a row. It then
//    gives up on the suspects, except those that have been heard from by then (`State.give_up`).
import tasks
import ./builds { Sender }
import ./words { Name }

// A pause lets the other tasks take a turn, however busy the core is. In this many, a connection
// gets to any input that it has, unless something other than the store is holding it up.
const pauses_to_settle = 10

pub shared port Backlog = Rounds {
  latest,
  begin,
  report_straggler,
  issue_ticket,
  return_ticket,
  poll_stragglers,
}

// Rounds are numbered from 1, so 0 stands for the time before the first.
pub data Round {
  number: Size = 0,
  suspects: List<Sender> = [],
  builds: Set<Name> = Set(),  // The suspects' builds.
}

// The latest round, and what shows whether any connection is still behind it.
pub type Rounds {
  latest: Frozen<Round> = Frozen.of(Round {}),
  has_straggler_read: Bool = false,  // One has read a line since the watchdog last polled.

  // For each ticket that's out, by its id, the round that its connection has caught up with.
  tickets: Map<Size, Size> = Map(),
  next_ticket_id: Size = 0,
}

// It's held for a batch of commands or a SINCE, and is returned when it's dropped, even by a panic.
pub unique type Ticket { id: Size } cleanup Backlog.return_ticket(id)

pub fn Rounds.new() -> Rounds { Rounds {} }

pub fn Rounds.latest(self) -> Frozen<Round> { @latest }

pub fn Rounds.begin(edit self, suspects: [Sender]) {
  builds = Set.of(suspects.map(suspect => suspect.build))
  @latest = Frozen.of(Round { number: @latest.number + 1, suspects, builds })
}

pub fn Rounds.report_straggler(edit self) { @has_straggler_read = true }

pub fn Rounds.issue_ticket(edit self, caught_up_with: Size) -> Ticket {
  id = @next_ticket_id
  @next_ticket_id += 1
  @tickets[id] = caught_up_with
  Ticket { id }
}

pub fn Rounds.return_ticket(edit self, id: Size) { @tickets.swap_remove(id) }

// Returns whether a straggler holds a ticket, or has read a line since the last poll.
pub fn Rounds.poll_stragglers(edit self) -> Bool {
  replace(edit @has_straggler_read, false)
    or @tickets.any((_, caught_up_with) => caught_up_with < @latest.number)
}

// Holds a round, and returns when it's over.
pub fn wait_for_arrived_lines(suspects: [Sender]) {
  // A connection that's new or idle has yet to notice its input.
  for _ in 0..pauses_to_settle { pause() }

  Backlog.begin(suspects)
  var calm_pauses = 0
  while calm_pauses < pauses_to_settle {
    pause()
    calm_pauses = if Backlog.poll_stragglers() { 0 } else { calm_pauses + 1 }
  }
}

fn pause() {
  if tasks.sleep(10ms) is not :woke { fail NoAnswer {} }
}
