// Handles one connection: it reads each command, runs it, and sends the reply. endings.stet says
// what happens when that stops.
import addr
import net
import sockets { Sockets }
import tasks
import server/listener { Connection }
import ./broker { Request }
import ./closing
import ./endings { Ending, Membership }
import ./hub { Hub, Ticket }
import ./offers { Fallback, Sender }
import ./pages { Message, max_message_size }
import ./protocol
import ./queues { Outcome }
import ./topic { Origin, Policy }
import ./wakeups

const request_timeout = 60s
const shutdown_check_interval = 500ms
const reset_check_interval = 250ms  // A reset has to withdraw an offer within half a second.

pub type ClientCount = Int where 1 <= it <= 4096
type MessageSize = Int where 0 <= it <= max_message_size

// Outside the pool, a connection holds one command and one reply, and their buffers. The largest
// reply is a message, or a `stats` with a line for every client.
pub fn buffer_size(max_clients: ClientCount) -> Int {
  4 * max_message_size + max_clients * protocol.max_line_size
}

pub fn options(max_clients: ClientCount) -> listener.Options {
  buffers = buffer_size(max_clients)
  listener.Options {
    max_connections: max_clients,
    read_timeout: request_timeout,
    // A client may still be reading what its system has accepted, and sending as it goes. After a
    // close, that would get it reset. The listener cuts this short if it needs the place.
    close_wait: closing.patience,
    shutdown_timeout: 4s,
    // Otherwise a new client of a busy broker can wait seconds for its first command to be read.
    queues_new_callers: false,
    files_per_connection: 0,
    memory_per_connection: buffers,
    limits: tasks.Limits { cpu: :per_slice(10s), memory: (1 << 20) + 4 * buffers },
  }
}

pub fn handle_connection(edit connection: Connection) {
  limit_socket_buffers(connection)
  origin = origin_of(connection.address(), connection.source())
  endings.serve(edit connection, (client, membership) => {
    run_command(edit client, edit membership, origin)
  })
}

// Otherwise the system lets them grow to megabytes, which nobody is charged for.
fn limit_socket_buffers(connection: Connection) {
  for buffer in [sockets.SocketOption.send_buffer, :receive_buffer] {
    if Sockets.set_option(connection.socket, buffer, :number(max_message_size)) is :failed(why) {
      Log.line("closing a connection whose buffers can't be limited: {why}")
      fail listener.EndReason.aborted
    }
  }
}

fn run_command(edit connection: Connection, edit membership: Membership?, origin: Origin) {
  connection.mark_idle()
  match read_command(edit connection, membership) {
    :subscribe(name, allowance, policy) => {
      connection.send(subscribe(edit membership, name, origin, allowance, policy))
    }
    :resize(allowance) => connection.send(resize(membership, allowance))
    :publish(name, size) => publish(edit connection, membership, name, size)
    :offer(name, size, wait, fallback) => {
      ticket = submit_offer(edit connection, membership, name, size, wait, fallback)
      send_outcome(edit connection, ticket)
    }
    :next(wait) => send_next(edit connection, membership, wait)
    :stats => connection.send(protocol.stats_reply(Hub.report()))
  }
}

fn origin_of(address: addr.Addr?, source: u64) -> Origin {
  if address is some(known) and known.scope() is :loopback {
    :this_machine
  } else {
    :remote(source)
  }
}

expect origin_of(addr.parse("127.0.0.1"), 7) == :this_machine
expect origin_of(addr.parse("::1"), 7) == :this_machine
expect origin_of(addr.parse("192.0.2.1"), 7) == :remote(7)
expect origin_of(none, 7) == :remote(7)

fn read_command(edit connection: Connection, membership: Membership?) -> protocol.Command {
  if membership is not none and take_buffered_next(edit connection) is some(wait) {
    return :next(wait)
  }

  line = if membership is some(member) {
    member.read_line(edit connection, protocol.max_line_size)
  } else {
    connection.read_line(protocol.max_line_size)
  }

  protocol.parse_command(line) else fail Ending.bad_command
}

// Reading a line may let publishers run, and they wouldn't know that this reader has asked.
fn take_buffered_next(edit connection: Connection) -> Duration? {
  end = try connection.buffered().first_items(protocol.max_line_size + 1).find('\n')
  some(:next(wait)) = protocol.parse_command(connection.buffered()[..end]) else return none
  connection.skip(end + 1)
  wait
}

fn subscribe(
  edit membership: Membership?,
  name: Str,
  origin: Origin,
  allowance: Request,
  policy: Policy,
) -> Text {
  if membership is not none { return "error already-subscribed\n" }
  id = Hub.subscribe(name, origin, allowance, policy) catch refusal {
    return "error {refusal.code}\n"
  }

  membership = Membership(name, id)
  "ok reader={id}\n"
}

fn resize(membership: Membership?, allowance: Request) -> Text {
  some(member) = membership else return "error not-subscribed\n"
  was_there = Hub.resize(member.topic, member.id, allowance) catch refusal {
    return "error {refusal.code}\n"
  }

  if not was_there { fail Ending.cannot_pay }
  "ok allowance={allowance}\n"
}

// The pool isn't touched until the whole message has arrived, so a stalled publisher holds no
// pages.
fn read_message(edit connection: Connection, membership: Membership?, size: Size) -> Message {
  if size > max_message_size { fail listener.EndReason.too_long }
  has_arrived = connection.buffered().size > size and connection.buffered()[size..].has('\n')
  if membership is some(member) and not has_arrived {
    member.read_with(edit connection, client => read_body(edit client, size))
  } else {
    read_body(edit connection, size)
  }
}

fn read_body(edit connection: Connection, size: MessageSize) -> Message {
  message = connection.read_exact(size)
  _ = connection.read_line(0)  // Only a line ending may follow.
  message
}

fn publish(edit connection: Connection, membership: Membership?, name: Str, size: Size) {
  message = read_message(edit connection, membership, size)
  reader_count = hub.publish_in_turn(name, message) catch _ { fail listener.EndReason.draining }
  connection.send("ok readers={reader_count}\n")
}

// The hub keeps a copy of the message, so this one is dropped before the wait.
fn submit_offer(
  edit connection: Connection,
  membership: Membership?,
  name: Str,
  size: Size,
  wait: Duration,
  fallback: Fallback,
) -> Ticket {
  message = read_message(edit connection, membership, size)
  sender = membership.map(member => Sender { topic: member.topic, id: member.id })
  Hub.offer(name, message, fallback, wait, sender, connection.socket)
}

fn send_outcome(edit connection: Connection, ticket: Ticket) {
  // A flush can wait for the client, and the offer's time has to run out even then.
  socket = connection.socket
  at_once = ticket.outcome()
  outcome = at_once
    else tasks.all(() => connection.flush(), () => wait_for_outcome(ticket, socket)).1
    else fail listener.EndReason.draining
  match outcome {
    :admitted(receipt) => connection.send("ok readers={receipt.readers} short={receipt.short}\n")
    :refused(short) => connection.send("error no-room short={short}\n")
    :sender_evicted => fail Ending.cannot_pay
    :sender_reset => fail listener.EndReason.aborted
  }

  // The reply mustn't be kept back while a later command waits. A run of offers that are decided at
  // once can share a write, since one that has to wait flushes.
  if at_once is none or not connection.buffered().starts_with("offer ") { connection.flush() }
}

// Returns none at a shutdown. It doesn't use `Connection.wait_for`, which reports a client's close
// only once, since a later `next` has to hear of that.
fn wait_for_outcome(ticket: Ticket, socket: net.ConnId) -> Outcome? {
  while ticket.outcome() is none and not listener.is_draining() {
    if Net.peek(socket) is :broken { fail listener.EndReason.aborted }
    ticket.attend(reset_check_interval) catch _ { break }
  }

  ticket.outcome()
}

// The reader lets go of the message before it's sent, so a blocked socket can't hold on to pages.
fn send_next(edit connection: Connection, membership: Membership?, wait: Duration) {
  some(member) = membership else return connection.send("error not-subscribed\n")
  deadline = Clock.monotonic() + wait

  // A flush can wait for the client, so it has to come before publishers start to wait for this.
  if wait > 0s and not Hub.has_news(member.topic, member.id) { connection.flush() }
  Hub.ask(member.id)
  if not tasks.yield_now() { fail listener.EndReason.draining }  // Buffered `next`s never wait.
  wait_for_news(edit connection, member, deadline)
  delivery = Hub.next(member.topic, member.id) else fail Ending.cannot_pay
  connection.send(protocol.delivery_reply(delivery))
}

// Only a message can end the wait early, since a reader with no backlog can always pay.
fn wait_for_news(edit connection: Connection, member: Membership, deadline: MonotonicTime) {
  while Clock.monotonic() < deadline and not Hub.has_news(member.topic, member.id) {
    if listener.is_draining() { fail listener.EndReason.draining }
    outcome = connection.wait_for(
      wakeups.on_message(member.topic),
      min(deadline - Clock.monotonic(), shutdown_check_interval),
      () => Hub.has_news(member.topic, member.id),
    )
    if outcome is :peer_closed { fail listener.EndReason.closed }
  }
}
