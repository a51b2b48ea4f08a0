// The values that clients send. Each one's range is part of its type, so it's checked once, where
// it's read. The ranges are this server's quotas.

pub const max_timeout_seconds = 3_600
pub const max_tests_per_build = 1_000_000

// The name of a build, a suite, a revision or a worker.
pub type Name = Text where is_name(it)

// A test's name comes last on a line, so it may have spaces.
pub type TestName = Text where is_test_name(it)

pub type Outcome = pass | failure | skip

// A worker numbers its own tries of each test.
pub type Attempt = Int where 1 <= it

pub type TestCount = Int where 1 <= it <= max_tests_per_build
pub type Seconds = Int where 1 <= it <= max_timeout_seconds

fn is_name(text: Str) -> Bool {
  1 <= text.size <= 128 and text.bytes.all(c => c is '!'..='~')
}

// Names are shown to readers, so none may hold a character that could break a line or a terminal.
fn is_test_name(text: Str) -> Bool {
  1 <= text.size <= 1_024
    and text.trim() == text
    and text.chars.all(c => not c.is_unsafe_to_print())
}
