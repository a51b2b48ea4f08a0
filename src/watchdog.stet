// Notices the workers and builds that have gone silent.
//
// It counts its own ticks and reads no clock. So nobody is taken for dead because the server was
// down or paused, or because the date was changed. Nor is anyone while the server turns clients
// away, since a worker that can't get through may well be alive.
import tasks
import server/listener
import server/rules
import server/store
import ./backlog
import ./state { database, Pulse, State, step_may_follow }

const pulses_per_change = 1_000

// Connections tell the watchdog when the server couldn't take what a client had to say.
pub shared port Trouble = TroubleFlag { raise, lower }

pub type TroubleFlag { is_raised: Bool = false }

pub fn TroubleFlag.new() -> TroubleFlag { TroubleFlag {} }

pub fn TroubleFlag.raise(edit self) { @is_raised = true }

// Returns whether it was raised.
pub fn TroubleFlag.lower(edit self) -> Bool { replace(edit @is_raised, false) }

pub fn run() {
  var silent_seconds = Map<Pulse, Int>()
  while tasks.sleep(1s) is :woke {
    tick(edit silent_seconds) catch e {
      if tasks.is_canceled() { return }
      Log.line("can't check for silent workers: {e}")
      Trouble.raise()  // If the store is failing, workers can't be heard either.
    }
  }
}

fn tick(edit silent_seconds: Map<Pulse, Int>) {
  pulses = store.read_state(database.state(), state => state.pulses())

  // There's no telling who else was trying to get through, so they all get a fresh start.
  if has_turned_anyone_away() { silent_seconds.clear() }
  overdue = count_second(edit silent_seconds, pulses)
  if overdue.is_empty() { return }

  // A sign of life may still be on its way to the store, which may yet fail to save it.
  backlog.wait_for_arrived_lines(overdue.map(pulse => pulse.sender))
  if has_turned_anyone_away() { return silent_seconds.clear() }
  for batch in overdue.chunks(pulses_per_change) {
    database.change(rules.no_caller(), (state, _) => give_up_all(edit state, batch))
  }
}

// A server that's stopping takes no more lines, though it may go on answering for some seconds.
fn has_turned_anyone_away() -> Bool { Trouble.lower() or listener.is_draining() }

// Returns the pulses that have now stayed the same for their timeout.
fn count_second(edit silent_seconds: Map<Pulse, Int>, pulses: [Pulse]) -> List<Pulse> {
  claim every pulse: Pulse {
    seconds = if (old silent_seconds).get(pulse) is some(was) { was + 1 } else { 0 }
    if pulses.has(pulse) {
      silent_seconds.get(pulse) == seconds and result.has(pulse) == (seconds >= pulse.timeout)
    } else {
      not silent_seconds.has(pulse) and not result.has(pulse)
    }
  }

  silent_seconds =
    Map.of(pulses, pulse => (pulse, silent_seconds.get(pulse).map(n => n + 1) else 0))

  silent_seconds.filter_map((pulse, seconds) => if seconds >= pulse.timeout { pulse } else { none })
}

fn give_up_all(edit state: State, pulses: [Pulse]) {
  claim state.may_follow(old state)

  for pulse in pulses {
    spec before = state
    state.give_up(pulse)
    proof step_may_follow(before, state)
  }
}
