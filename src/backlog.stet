// Keeps track of the batches of commands that are waiting for the store.
//
// A busy store may run the watchdog's change ahead of batches that came before it. One of those may
// hold a worker's sign of life, so the watchdog lets them finish first.
import tasks

pub shared port Backlog = Batches { enter, leave, count_entered, has_any_before }

// Batches are numbered in the order that they came.
pub type Batches { entered: Size = 0, waiting: Set<Size> = Set() }

// A batch is in the backlog until its ticket is dropped, even by a panic.
pub unique type Ticket { number: Size } cleanup Backlog.leave(number)

pub fn Batches.new() -> Batches { Batches {} }

pub fn Batches.enter(edit self) -> Ticket {
  number = @entered
  @entered += 1
  @waiting.add(number)
  Ticket { number }
}

pub fn Batches.leave(edit self, number: Size) { @waiting.swap_remove(number) }

pub fn Batches.count_entered(self) -> Size { @entered }

pub fn Batches.has_any_before(self, end: Size) -> Bool { @waiting.any(number => number < end) }

// Batches that come after this call aren't waited for, so a steady stream of them can't hold it up.
pub fn wait_for_earlier_batches() {
  end = Backlog.count_entered()
  while Backlog.has_any_before(end) {
    if tasks.sleep(10ms) is not :woke { fail NoAnswer {} }
  }
}
