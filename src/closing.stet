// Keeps a connection that has ended until its replies have been delivered or discarded. After a
// plain close the system would hold them for minutes, and they'd count against no limit.
import net
import tasks
import server/listener { Connection }

// How long a client may take none of its last replies.
pub const patience = 60s

// The system doesn't say when a client takes something, so the broker has to keep looking.
const open_check_interval = 1s
const ended_check_interval = 50ms

// How much a client's system has accepted, and when it last took some or had none to take.
pub type Progress { socket: net.ConnId, taken: Int = 0, since: MonotonicTime }

pub fn Progress.new(socket: net.ConnId) -> Progress {
  Progress { socket, since: Clock.monotonic() }
}

// Gives the client a whole minute from now.
pub fn Progress.restart(edit self) { self = Progress(@socket) }

fn Progress.update(edit self) {
  waiting = Net.unacked_bytes(@socket)
  taken = Net.bytes_written(@socket) - waiting
  if waiting == 0 or taken > @taken { @since = Clock.monotonic() }
  @taken = taken
}

// Runs until it's canceled, so that a client that stopped reading early gets no second minute.
pub fn Progress.follow(edit self) {
  while tasks.sleep(open_check_interval) is :woke { @update() }
}

// Returns once the client has stalled or reset, or the task is canceled.
pub fn Progress.wait_until_stalled(edit self) { @wait(() => false) }

// Returns once `is_done` holds, the client has stalled or reset, or the task is canceled. It
// discards the client's input, since one that's blocked on sending might never get to read.
fn Progress.wait(edit self, is_done: fn() -> Bool) {
  var has_closed = false
  while tasks.yield_now() and not is_done() and Net.peek(@socket) is not :broken {
    @update()
    if Clock.monotonic() - @since >= patience { return }
    if has_closed {
      _ = tasks.sleep(ended_check_interval)
    } else {
      var input = List<u8>()
      outcome = tasks.limit_waits(ended_check_interval, () => Net.read(@socket, edit input, 16_384))
      has_closed = outcome is :closed | :malformed
    }
  }
}

// Sends any goodbye, and waits until the client's system has every reply. If the client stalls,
// this fails with `:aborted`, for which the listener resets the connection and discards the rest.
pub fn deliver(edit connection: Connection, goodbye: Str, edit progress: Progress) {
  socket = connection.socket
  tasks.cancel_when_with(
    edit progress,
    () => {
      if not goodbye.is_empty() { connection.send(goodbye) }
      connection.flush()
    },
    watched => watched.wait_until_stalled(),
  )

  progress.wait(() => can_close(socket))
  if not can_close(socket) { fail listener.EndReason.aborted }
}

// A shutdown leaves the rest to the system, since no more connections can follow.
fn can_close(socket: net.ConnId) -> Bool {
  Net.unacked_bytes(socket) == 0 or listener.is_draining()
}
