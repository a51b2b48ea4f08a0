// Reads a connection's lines, and works out when it has caught up with the watchdog's round. That's
// once it has carried out the lines about the suspects that had arrived by then (backlog.stet).
import lru
import net
import sockets
import server/listener
import ./backlog { Backlog, Round, Ticket }
import ./protocol { Command, Sender }
import ./words { Name }

pub const max_line_size = 2_048
const max_batch_size = 500
const max_read_ahead_size = 512 << 10
const max_known_senders = 10_000

// A client holds back what the server's socket has no room for. It takes at least the first of
// these to fill a socket, and the second is the most that Linux holds back by default.
const min_socket_size = 16 << 10
const max_held_back_size = 4 << 20

// Positions count the bytes of the connection's input.
pub type Inbox {
  caught_up_with: Size,
  goal: Goal = Goal { round: 0, arrived: 0, sent: 0 },
  taken: Int = 0,

  // The last two positions at which the socket was found empty.
  lulls: (Int, Int) = (0, 0),

  // Who has sent commands here, and in which round each last did.
  senders: lru.Lru<Sender, Size> = lru.Lru.new(max_known_senders, max_known_senders),
}

// All that had arrived when the round began comes before `arrived`, and all that the client had
// sent comes before `sent`. Each moves nearer as more is known.
data Goal { round: Size, arrived: Int, sent: Int, has_looked: Bool = false }

pub fn Inbox.new() -> Inbox { Inbox { caught_up_with: Backlog.latest().number } }

// Hold this while waiting for the store, but not while sending a reply, or a client that doesn't
// read would hold up the watchdog.
pub fn Inbox.ticket(self) -> Ticket { Backlog.issue_ticket(@caught_up_with) }

// Call this only once the earlier lines have been carried out.
pub fn Inbox.read_line(edit self, edit connection: listener.Connection) -> List<u8> {
  was_idle = not connection.buffered().has('\n') and @has_all_that_was_sent(connection)
  line = connection.read_line(max_line_size)
  start = @taken
  @taken += line.size + 1 + Int(connection.had_crlf)

  round = Backlog.latest()
  if was_idle
      or @caught_up_with == round.number
      or @catches_up(edit connection, round, start, line) {
    @caught_up_with = round.number
  } else {
    Backlog.report_straggler()
  }

  line
}

// Commands that are streamed together are saved together, and so share one sync of the disk.
pub fn Inbox.take_batch(
  edit self,
  edit connection: listener.Connection,
  take first: Command,
) -> List<Command> {
  var batch: List<Command> = [first]
  while batch.size < max_batch_size { batch.push(@take_ready_command(edit connection) else break) }

  round = Backlog.latest().number
  for sender in batch.filter_map(command => command.sender()) { _ = @senders.put(sender, round, 1) }
  batch
}

// Takes the next line if it has fully arrived and is a command. Anything else is left to be read.
fn Inbox.take_ready_command(edit self, edit connection: listener.Connection) -> Command? {
  end = try connection.buffered().first_items(max_line_size).find('\n')
  command = try command_in(connection.buffered()[..end])
  connection.skip(end + 1)
  @taken += end + 1
  command
}

// Returns whether the round needn't wait for this line, which begins at `start`, or any after it.
fn Inbox.catches_up(
  edit self,
  edit connection: listener.Connection,
  round: Round,
  start: Int,
  line: [u8],
) -> Bool {
  if @goal.round != round.number {
    arrived = @received(connection) + socket_capacity(connection)
    @goal = Goal { round: round.number, arrived, sent: arrived + max_held_back_size }
  }

  // Looking through the lines is far quicker than carrying them all out.
  if not @goal.has_looked and read_ahead(edit connection, @goal.arrived - @taken) {
    @goal.has_looked = true
    @goal.arrived =
      start + end_of_lines_about(round.builds, concat([line, "\n", connection.buffered()]))
  }

  if @has_all_that_was_sent(connection) { @goal.sent = min(@goal.sent, @received(connection)) }
  if start < @goal.arrived { return false }

  // Lines that the client holds back can't be looked through, so they're only waited for where a
  // suspect has been heard before.
  start >= @goal.sent
    or not round.suspects.any(
      suspect => @senders.get(suspect) is some(last) and last < round.number
    )
}

fn Inbox.received(self, connection: listener.Connection) -> Int {
  @taken + connection.buffered_size()
}

// A socket that was full runs dry for a moment before the client sends on, so a lull only shows
// this if little has come since the one before it.
fn Inbox.has_all_that_was_sent(edit self, connection: listener.Connection) -> Bool {
  if has_input(connection) { return false }
  received = @received(connection)
  if received != @lulls.1 { @lulls = (@lulls.1, received) }
  @lulls.1 - @lulls.0 < min_socket_size
}

// Returns whether that many bytes are now buffered, or else all that have arrived.
fn read_ahead(edit connection: listener.Connection, size: Int) -> Bool {
  while connection.buffered_size() < size and has_input(connection) {
    if connection.buffered_size() >= max_read_ahead_size { return false }
    connection.fill_buffer() catch :closed { break }
  }

  true
}

// Any command for a suspect's build matters, since giving up on the suspect may end that build.
fn end_of_lines_about(builds: Set<Name>, input: [u8]) -> Int {
  var position = 0, end = 0
  for line in input.split('\n') {
    position += line.size + 1
    if command_in(line)?.sender() is some(sender) and builds.has(sender.build) { end = position }
  }

  end
}

fn command_in(line: [u8]) -> Command? {
  request = protocol.parse(line.strip_suffix("\r") else line) catch _ { return none }
  :command(command) = request else return none
  command
}

fn has_input(connection: listener.Connection) -> Bool { Net.peek(connection.socket) is :has_input }

// A socket doesn't tell how much input it holds, but only how much it can.
fn socket_capacity(connection: listener.Connection) -> Int {
  :ok(:number(capacity)) = Sockets.get_option(connection.socket, :receive_buffer)
    else panic("an open socket has a receive buffer")
  capacity
}
