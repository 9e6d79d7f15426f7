// How a connection ends: what can end it, what its client is told, and how long the client has to
// take its last replies. talk.stet has the commands, and closing.stet does the waiting.
import net
import tasks
import server/listener { Connection, EndReason }
import ./closing { Progress }
import ./hub { Hub }
import ./topic { ReaderId }
import ./wakeups

// A command ends its connection by failing with one of these, or with a bare EndReason. A client
// that sends a bad command may be speaking some other protocol.
pub type Ending = cannot_pay | bad_command | listener(EndReason)

table goodbye(ending: Ending) -> Str {
  :cannot_pay                                 => "bye cannot-pay\n"
  :bad_command                                => "bye bad-command\n"
  :listener(:too_long)                        => "bye too-long\n"
  :listener(:idle)                            => "bye idle\n"
  :listener(:full)                            => "bye server-full\n"
  :listener(:draining)                        => "bye shutting-down\n"
  :listener(:stopped(_) | :closed | :aborted) => ""
}

// However a connection ends, its Membership is dropped, which gives its allowance back.
pub unique type Membership { pub topic: Text, pub id: ReaderId } cleanup Hub.leave(topic, id)

pub fn Membership.new(topic: Str, id: ReaderId) -> Membership { Membership { topic, id } }

// Calls `run_command` until the connection ends, and then sees the client off.
pub fn serve(
  edit connection: Connection,
  run_command: fn(edit Connection, edit Membership?) fails Ending | EndReason,
) {
  var progress = Progress(connection.socket)
  run_commands(edit connection, edit progress, run_command) catch failure {
    match failure {
      Ending(ending) => see_off(edit connection, ending, edit progress)
      EndReason(reason) => see_off(edit connection, :listener(reason), edit progress)
    }
  }
}

// Says goodbye, or else fails so that the listener calls `send_goodbye`.
fn see_off(edit connection: Connection, ending: Ending, edit progress: Progress) {
  match ending {
    :cannot_pay | :bad_command | :listener(:too_long | :idle) => {
      closing.deliver(edit connection, goodbye(ending), edit progress)
    }
    :listener(reason) => {
      // Only the listener knows what to tell a client that it's ending to make room.
      if reason is :closed | :full { closing.deliver(edit connection, "", edit progress) }
      fail reason
    }
  }
}

// The listener calls this whenever a connection ends, unless `serve` returned normally.
pub fn send_goodbye(socket: net.Conn, reason: EndReason) {
  line = goodbye(:listener(reason))
  if not line.is_empty() { _ = Net.write(socket, line) }
}

// Runs until a command fails. The allowance goes back then, before any last replies are delivered.
fn run_commands(
  edit connection: Connection,
  edit progress: Progress,
  run_command: fn(edit Connection, edit Membership?) fails Ending | EndReason,
) {
  var membership: Membership? = none
  tasks.cancel_when_with(
    edit progress,
    () => while membership is none { run_command(edit connection, edit membership) },
    watched => watched.follow(),
  )
  (name, id) = membership.map(member => (member.topic, member.id)) else panic("it has subscribed")

  // A reader may be as slow as it can pay for, to ask or to take its replies. TCP drops a dead one.
  connection.idle_timeout = forever
  connection.write_timeout = forever
  tasks.cancel_when_with(
    edit progress,
    () => loop { run_command(edit connection, edit membership) },
    watched => {
      // It may be evicted while its socket is blocked, and then that can't go on for ever.
      wait_until_evicted(name, id)
      watched.restart()
      watched.wait_until_stalled()
    },
  ) catch failure {
    progress.restart()  // The time that it spent as a reader doesn't count against its minute.

    // Nothing that it sends after an eviction changes what it's told.
    is_from_input = failure is EndReason(:closed | :too_long | :idle)
    if is_from_input and Hub.is_evicted(name, id) { fail Ending.cannot_pay }
    fail failure
  }
}

fn wait_until_evicted(name: Str, id: ReaderId) {
  _ = wakeups.on_eviction(name).wait_until(() => Hub.is_evicted(name, id))
}

// A reader reads through these, which stop waiting at an eviction.

pub fn Membership.read_line(self, edit connection: Connection, max_size: Size) -> List<u8> {
  @unless_evicted(
    connection.read_line_or(max_size, wakeups.on_eviction(@topic), () => @is_evicted())
  )
}

pub fn Membership.read_with<T>(
  self,
  edit connection: Connection,
  read_input: fn(edit Connection) -> T fails EndReason,
) -> T {
  connection.flush()  // The eviction mustn't interrupt a write.
  input: T? = tasks.cancel_when(
    () => read_input(edit connection),
    () => wait_until_evicted(@topic, @id),
  ) catch reason {
    if @is_evicted() { none } else { fail reason }
  }

  @unless_evicted(input)
}

// An evicted reader's input is being discarded, so even what seems to have come whole doesn't
// count.
fn Membership.unless_evicted<T>(self, take input: T?) -> T {
  if @is_evicted() { fail Ending.cannot_pay }
  input else panic("only an eviction ends a read with nothing")
}

fn Membership.is_evicted(self) -> Bool { Hub.is_evicted(@topic, @id) }
