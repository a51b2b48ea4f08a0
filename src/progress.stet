// Works out when a connection has caught up with the watchdog's round, which backlog.stet explains.
//
// A line that was on its way when the round began is in one of two places. If it had *arrived*,
// it's in the connection's buffer or its socket, and can be looked at. If the socket was full, it's
// *held back* at the client, and can't. A position here counts the bytes of the connection's input.
import lru
import net
import sockets
import server/listener
import ./backlog { Backlog, Round, Ticket }
import ./builds { Sender }
import ./protocol { Command }
import ./words { Name }

const max_read_ahead_size = 512 << 10
const max_known_senders = 10_000

// It takes at least this much to fill a socket.
const min_socket_size = 16 << 10

// This is the most that a client holds back, with Linux's defaults.
const max_held_back_size = 4 << 20

pub type Progress {
  caught_up_with: Size,    // The number of a round.
  goal: Goal? = none,      // For the latest round that the connection was found to be behind.
  taken: Int = 0,          // The position of the next line.
  was_idle: Bool = false,  // Nothing was on its way when it began to wait for the latest line.
  last_lull: Lull = Lull { position: 0, bytes_since_previous: 0 },

  // Who has sent commands here, and in which round each last did.
  senders: lru.Lru<Sender, Size> = lru.Lru.new(max_known_senders, max_known_senders),
}

// How far a connection has to read for a round.
data Goal {
  round: Size,
  arrived_end: Int,    // All that had arrived comes before this.
  held_back_end: Int,  // So does all that was held back. It moves nearer if the socket drains.

  // Where the last line for a suspect's build ends, once what had arrived has been looked through.
  suspects_end: Int? = none,
}

// A point at which the socket was found empty.
data Lull { position: Int, bytes_since_previous: Int }

// A socket that was full runs dry for a moment before the client sends on. So an empty one has only
// drained, with nothing held back, if what came since the previous lull couldn't have filled it.
type SocketState = has_input | may_refill | drained

pub fn Progress.new() -> Progress { Progress { caught_up_with: Backlog.latest().number } }

// Hold this while waiting for the store, but not while sending a reply, or a client that doesn't
// read would hold up the watchdog.
pub fn Progress.ticket(self) -> Ticket { Backlog.issue_ticket(@caught_up_with) }

// ## What's taken from the connection

pub fn Progress.before_line(edit self, connection: listener.Connection) {
  @was_idle = not connection.buffered().has('\n') and @probe_socket(connection) is :drained
}

// Every earlier line has been carried out by now, and this one hasn't.
pub fn Progress.after_line(edit self, edit connection: listener.Connection, line: [u8]) {
  start = @taken
  @taken += line.size + 1 + Int(connection.had_crlf)

  round = Backlog.latest()
  if @was_idle { @caught_up_with = round.number }
  if @caught_up_with != round.number { @try_to_catch_up(edit connection, round, start, line) }
  if @caught_up_with != round.number { Backlog.report_straggler() }
}

// `bytes_taken` leaves out the batch's first line, which `after_line` has counted.
pub fn Progress.after_batch(edit self, batch: [Command], bytes_taken: Int) {
  @taken += bytes_taken
  round = Backlog.latest().number
  for sender in batch.filter_map(command => command.sender()) { _ = @senders.put(sender, round, 1) }
}

// ## Catching up

// It catches up if the round needn't wait for this line, which begins at `start`, or any after it.
fn Progress.try_to_catch_up(
  edit self,
  edit connection: listener.Connection,
  round: Round,
  start: Int,
  line: [u8],
) {
  goal = @update_goal(edit connection, round, start, line)
  if start < (goal.suspects_end else goal.arrived_end) { return }

  // Lines that are held back are only waited for where a suspect has been heard before. Looking one
  // up with `get` also keeps newer senders from pushing it out meanwhile.
  awaits_held_back = start < goal.held_back_end
    and round.suspects.any(suspect => @senders.get(suspect) is some(last) and last < round.number)
  if not awaits_held_back { @caught_up_with = round.number }
}

// Sets the goal for the round, or brings it nearer, and returns it.
fn Progress.update_goal(
  edit self,
  edit connection: listener.Connection,
  round: Round,
  start: Int,
  line: [u8],
) -> Goal {
  var goal = if @goal is some(known) and known.round == round.number {
    known
  } else {
    arrived_end = @received(connection) + socket_capacity(connection)
    Goal { round: round.number, arrived_end, held_back_end: arrived_end + max_held_back_size }
  }

  // Looking through the lines is far quicker than carrying them all out.
  if goal.suspects_end is none and read_ahead(edit connection, goal.arrived_end - @taken) {
    arrived = concat([line, "\n", connection.buffered()])
    goal.suspects_end = start + end_of_lines_about(round.builds, arrived)
  }

  if @probe_socket(connection) is :drained {
    goal.held_back_end = min(goal.held_back_end, @received(connection))
  }

  @goal = goal
  goal
}

// Any command for a suspect's build matters, since giving up on the suspect may end that build.
fn end_of_lines_about(builds: Set<Name>, input: [u8]) -> Int {
  var position = 0, end = 0
  for line in input.split('\n') {
    position += line.size + 1
    if protocol.command_in(line)?.sender() is some(sender) and builds.has(sender.build) {
      end = position
    }
  }

  end
}

// ## The socket

// The position of the first byte that hasn't left the socket.
fn Progress.received(self, connection: listener.Connection) -> Int {
  @taken + connection.buffered_size()
}

// Records a lull if the socket is empty.
fn Progress.probe_socket(edit self, connection: listener.Connection) -> SocketState {
  if has_input(connection) { return :has_input }

  position = @received(connection)
  if position != @last_lull.position {
    @last_lull = Lull { position, bytes_since_previous: position - @last_lull.position }
  }

  if @last_lull.bytes_since_previous < min_socket_size { :drained } else { :may_refill }
}

// Returns whether that many bytes are now buffered, or else all that have arrived.
fn read_ahead(edit connection: listener.Connection, size: Int) -> Bool {
  while connection.buffered_size() < size and has_input(connection) {
    if connection.buffered_size() >= max_read_ahead_size { return false }
    connection.fill_buffer() catch :closed { break }
  }

  true
}

fn has_input(connection: listener.Connection) -> Bool { Net.peek(connection.socket) is :has_input }

// A socket doesn't tell how much input it holds, but only how much it can.
fn socket_capacity(connection: listener.Connection) -> Int {
  :ok(:number(capacity)) = Sockets.get_option(connection.socket, :receive_buffer)
    else panic("an open socket has a receive buffer")
  capacity
}
