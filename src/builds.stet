// One run of a suite on one revision.
import ./words { Name, Seconds }

// What a build is opened with. A worker that's silent for `timeout` is taken for dead.
pub data Plan { suite: Name, revision: Name, timeout: Seconds }

pub data Build { plan: Plan }
