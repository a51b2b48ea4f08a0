// One run of a suite on one revision.
import ./words { Name, Seconds }

// What a build is opened with. A worker that's silent for `timeout` is taken for dead.
pub data Plan { suite: Name, revision: Name, timeout: Seconds }

// A build's tests are listed first, and workers can report only once that list is sealed.
pub type Phase = listing | running

pub data Build { plan: Plan, phase: Phase = :listing, listed: Size = 0 }
