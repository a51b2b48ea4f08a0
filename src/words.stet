// The values that clients send. Each one's range is part of its type, so it's checked once, where
// it's read. The ranges are this server's quotas.

pub const max_timeout_seconds = 3_600

// The name of a build, a suite, a revision or a worker.
pub type Name = Text where is_name(it)

pub type Seconds = Int where 1 <= it <= max_timeout_seconds

fn is_name(text: Str) -> Bool {
  1 <= text.size <= 128 and text.bytes.all(c => c is '!'..='~')
}
