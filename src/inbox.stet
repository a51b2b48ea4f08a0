// Reads a connection's lines, and gathers the commands that are streamed together into batches.
// Whatever is taken from the connection is reported to its Progress.
import server/listener
import ./progress { Progress }
import ./protocol { Command }

pub const max_line_size = 2_048
const max_batch_size = 500

// Call this only once the earlier lines have been carried out.
pub fn read_line(edit connection: listener.Connection, edit progress: Progress) -> List<u8> {
  progress.before_line(connection)
  line = connection.read_line(max_line_size)
  progress.after_line(edit connection, line)
  line
}

// A batch's commands are saved together, and so share one sync of the disk.
pub fn take_batch(
  edit connection: listener.Connection,
  edit progress: Progress,
  take first: Command,
) -> List<Command> {
  was_buffered = connection.buffered_size()
  var batch: List<Command> = [first]
  while batch.size < max_batch_size { batch.push(take_ready_command(edit connection) else break) }

  progress.after_batch(batch, bytes_taken: was_buffered - connection.buffered_size())
  batch
}

// Takes the next line if it has fully arrived and is a command. Anything else is left to be read.
fn take_ready_command(edit connection: listener.Connection) -> Command? {
  end = try connection.buffered().first_items(max_line_size).find('\n')
  command = try protocol.command_in(connection.buffered()[..end])
  connection.skip(end + 1)
  command
}
