// A worker or a build that has been heard from isn't taken for silent. This is only for proofs.
part of state

// The pulse is the latest sign of life from its worker, or from its build if that's idle.
pub spec fn State.is_latest(self, pulse: Pulse) -> Bool {
  @builds.row(pulse.sender.build) is some(build)
    and not build.has_ended
    and if pulse.sender.worker is some(worker) {
      @working.row((pulse.sender.build, worker))?.activity == pulse.activity
    } else {
      build.activity == pulse.activity and @is_idle(pulse.sender.build)
    }
}

spec fn State.activity(self, id: Name) -> Int { @builds.row(id)?.activity else 0 }

// No worker's `activity` is ahead of its build's.
spec fn State.has_sound_activity(self) -> Bool {
  opaque
  every id: Name, worker: Name {
    if @working.row((id, worker)) is some(at_work) { at_work.activity <= @activity(id) }
  }
}

// A build's `activity` never falls, and a worker's only changes to a value that's new in its build.
spec fn State.only_raises_activity_of(self, before: State) -> Bool {
  every id: Name { @activity(id) >= before.activity(id) } and every id: Name, worker: Name {
    @working.row((id, worker)) == before.working.row((id, worker))
      or not @is_at_work(id, worker)
      or @has_heard_since(before, id, worker)
  }
}

pub spec fn State.has_heard_since(self, before: State, id: Name, worker: Name) -> Bool {
  @working.row((id, worker)) is some(at_work)
    and before.activity(id) < at_work.activity <= @activity(id)
}

// The pulse isn't the latest, and never will be again.
spec fn State.has_outlived(self, pulse: Pulse) -> Bool {
  id = pulse.sender.build
  @activity(id) > pulse.activity
    and if pulse.sender.worker is some(worker) and @working.row((id, worker)) is some(at_work) {
      at_work.activity > pulse.activity
    }
}

pub spec fn State.is_listing(self, id: Name) -> Bool {
  @builds.row(id) is some(build) and not build.is_sealed and not build.has_ended
}

// No pulse that the watchdog had from the idle build can end it now.
pub spec fn State.restarts_timeout_of(self, before: State, id: Name) -> Bool {
  every pulse: Pulse {
    if pulse.sender.build == id and pulse.sender.worker is none and before.is_latest(pulse) {
      @has_outlived(pulse)
    }
  }
}

proof fn step_keeps_activity_sound(before: State, after: State) {
  require after.only_raises_activity_of(before)

  claim if before.has_sound_activity() { after.has_sound_activity() }
}

pub proof fn new_state_has_sound_activity() { claim State.new().has_sound_activity() }

// **Alive.** Once a worker is heard from, no earlier pulse can get it lost or its build ended.
pub proof fn hearing_outlives_pulse(before: State, after: State, worker: Name, pulse: Pulse) {
  require before.has_sound_activity(), before.is_latest(pulse)
  require pulse.sender.worker is none or pulse.sender.worker == worker
  require after.has_heard_since(before, pulse.sender.build, worker)

  claim after.has_outlived(pulse)
}

pub proof fn outlived_pulse_stays_so(before: State, after: State, pulse: Pulse) {
  require before.has_outlived(pulse), after.only_raises_activity_of(before)

  claim after.has_outlived(pulse) and not after.is_latest(pulse)
}
