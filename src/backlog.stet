// Lets the watchdog wait for the lines that have arrived, and haven't been carried out yet.
//
// One of those may be a sign of life. It can be waiting for a busy store, which may run the
// watchdog's change first, or lie unread behind a line that is. So before the watchdog gives up on
// anyone it begins a *round*, and waits for the connections to catch up with that (inbox.stet).
import tasks
import ./protocol { Sender }
import ./words { Name }

// A pause lets the other tasks take a turn, however busy the core is. In this many, a connection
// gets to any input that it has, unless something other than the store is holding it up.
const pauses_to_settle = 10

pub shared port Backlog = Batches { round, suspects, stir, enter, leave, begin_round, is_behind }

// Those whom the watchdog is about to give up on, and their builds.
pub data Suspects { senders: List<Sender> = [], builds: Set<Name> = Set() }

pub type Batches {
  round: Size = 0,
  suspects: Frozen<Suspects> = Frozen.of(Suspects {}),

  // The batches that are waiting for the store are numbered in the order that they came. Each has
  // the round that its connection has caught up with.
  entered: Size = 0,
  waiting: Map<Size, Size> = Map(),

  has_stirred: Bool = false,  // A connection that's behind has moved since the watchdog looked.
}

// A batch is in the backlog until its ticket is dropped, even by a panic.
pub unique type Ticket { number: Size } cleanup Backlog.leave(number)

pub fn Batches.new() -> Batches { Batches {} }

pub fn Batches.round(self) -> Size { @round }

pub fn Batches.suspects(self) -> Frozen<Suspects> { @suspects }

pub fn Batches.stir(edit self) { @has_stirred = true }

pub fn Batches.enter(edit self, caught_up_with: Size) -> Ticket {
  number = @entered
  @entered += 1
  @waiting[number] = caught_up_with
  Ticket { number }
}

pub fn Batches.leave(edit self, number: Size) { @waiting.swap_remove(number) }

pub fn Batches.begin_round(edit self, senders: [Sender]) {
  @round += 1
  @suspects = Frozen.of(Suspects { senders, builds: Set.of(senders.map(it => it.build)) })
}

pub fn Batches.is_behind(edit self) -> Bool {
  replace(edit @has_stirred, false) or @waiting.any((_, caught_up_with) => caught_up_with < @round)
}

// Lines that come later aren't waited for, so a steady stream of them can't hold this up. Nor can a
// connection that stands still outside the store, as it does when its client waits or doesn't read.
pub fn wait_for_arrived_lines(suspects: [Sender]) {
  // A connection that's new or idle has yet to notice its input.
  for _ in 0..pauses_to_settle { pause() }

  Backlog.begin_round(suspects)
  var calm_pauses = 0
  while calm_pauses < pauses_to_settle {
    pause()
    calm_pauses = if Backlog.is_behind() { 0 } else { calm_pauses + 1 }
  }
}

fn pause() {
  if tasks.sleep(10ms) is not :woke { fail NoAnswer {} }
}
