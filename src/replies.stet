// How a request can turn out, whether it's a command or a reader's.

// A command's "OK" or "OK duplicate". A duplicate repeats what the server already knows, so it's
// safe to send any command again.
pub type Ack = accepted | duplicate

// The client gets "ERR" and the case's name.
pub type Rejection =
  | unknown     // There's no such command.
  | bad         // An argument is missing, malformed or out of range.
  | conflict    // It contradicts what was sent before, which stands.
  | cycle       // The revision would become its own ancestor.
  | nobuild     // There's no such build.
  | sealed      // The build's list is sealed, so no test can be added.
  | count       // The list doesn't have the number of tests that SEAL gave.
  | quota       // It would go past one of the server's quotas.
  | unsealed    // The build's list isn't sealed yet, so workers can't start.
  | unlisted    // The test isn't on the build's list.
  | unassigned  // The worker hasn't announced that test.
  | done        // The worker has said that it's done.
  | ended       // The build has ended.
  | nopass      // The earlier build hasn't ended, or its verdict doesn't count the test as passed.
  | mismatch    // The earlier build is of another suite or revision.
  // These are only for readers.
  | norun       // The test hasn't passed or failed on the revision that SINCE asks about.
  | busy        // The reader would have to wait, and too many are waiting already.
  | down        // The server is stopping, and the reader's answer isn't ready.
