// Handles one connection: it reads each command, runs it, and sends the reply.
import net
import tasks
import server/listener { Connection }
import ./broker { Broker }
import ./pages { max_message_size }
import ./protocol
import ./topic { Allowance, Policy, ReaderId }

pub shared port Hub = Broker { subscribe, leave, publish, next, report }

const request_timeout = 60s

pub fn options(max_clients: Int) -> listener.Options {
  listener.Options {
    max_connections: max_clients,
    read_timeout: request_timeout,
    shutdown_timeout: 4s,
    files_per_connection: 0,
    limits: tasks.Limits { cpu: :per_slice(10s), memory: 1 << 20 },
  }
}

// However a connection ends, its Membership is dropped, which gives its allowance back.
unique type Membership { topic: Text, id: ReaderId } cleanup Hub.leave(topic, id)

pub fn handle_connection(edit connection: Connection) {
  var membership: Membership? = none
  connection.read_timeout = request_timeout
  loop {
    // A reader may be as slow as it can pay for. TCP keepalive drops a dead one.
    connection.idle_timeout = if membership is none { request_timeout } else { forever }
    connection.mark_idle()
    line = connection.read_line(protocol.max_line_size)

    // A bad line closes the connection, since the client may be speaking some other protocol.
    command = protocol.parse_command(line) else return connection.send("bye bad-command\n")
    match command {
      :subscribe(name, allowance, policy) => {
        connection.send(subscribe(edit membership, name, allowance, policy))
      }
      :publish(name, size) => publish(edit connection, name, size)
      :stats => connection.send(protocol.stats_reply(Hub.report()))
      :next => {
        if membership is some(member) {
          delivery =
            Hub.next(member.topic, member.id) else return connection.send("bye cannot-pay\n")
          connection.send(protocol.delivery_reply(delivery))
        } else {
          connection.send("error not-subscribed\n")
        }
      }
    }
  }
}

fn subscribe(
  edit membership: Membership?,
  name: Str,
  allowance: Allowance,
  policy: Policy,
) -> Text {
  if membership is not none { return "error already-subscribed\n" }
  id = Hub.subscribe(name, allowance, policy) catch refusal { return "error {refusal.code}\n" }
  membership = Membership { topic: name, id }
  "ok reader={id}\n"
}

// The pool isn't touched until the whole message has arrived, so a stalled publisher holds no
// pages.
fn publish(edit connection: Connection, name: Str, size: Size) {
  if size > max_message_size { fail listener.EndReason.too_long }
  message = connection.read_exact(size)
  _ = connection.read_line(0)  // Only a line ending may follow.
  connection.send("ok readers={Hub.publish(name, message)}\n")
}

// The listener calls this whenever a connection ends, unless handle_connection returned normally.
pub fn send_goodbye(socket: net.Conn, reason: listener.EndReason) {
  goodbye = match reason {
    :full => "bye server-full\n"
    :idle => "bye idle\n"
    :draining => "bye shutting-down\n"
    :too_long => "bye too-long\n"
    :stopped(_) | :closed | :aborted => return
  }

  _ = Net.write(socket, goodbye)
}
