// What the scenes' clients send and expect. A connection is opened by the first use of its name,
// and stays open until it's closed.
import net
import tasks
import server/scenarios { checkpoint, close, send_sigterm, write_bytes }

// Sends text, and returns what arrives within `patience`.
pub fn send(connection: Str, text: Str, patience: Duration = 1s) -> Text {
  write_bytes(connection, text, patience).bytes().utf8_lossy()
}

// Sends text, and returns what arrives at once.
pub fn send_briefly(connection: Str, text: Str) -> Text { send(connection, text, 50ms) }

pub fn receive(connection: Str) -> Text { send(connection, "") }

// Sends text, and expects a reply after about `delay`.
pub fn expect_after(delay: Duration, connection: Str, text: Str, reply: Str) {
  expect send(connection, text, delay - 20ms) == ""
  expect send_briefly(connection, "") == reply
}

// Sends text, and returns what arrives before the server closes the connection, which it has to.
pub fn last_words(connection: Str, text: Str) -> Text {
  reply = write_bytes(connection, text, 1s)
  expect reply.is_closed()
  reply.bytes().utf8_lossy()
}

pub fn subscribe(connection: Str, terms: Str) {
  expect send(connection, "subscribe {terms}\n").starts_with("ok reader=")
}

// Publishes each message from the connection "author".
pub fn publish(name: Str, messages: [Str]) {
  for message in messages {
    expect send("author", "publish {name} {message.size}\n{message}\n").starts_with("ok readers=")
  }
}

pub fn offer(connection: Str, name: Str, message: Str, terms: Str) -> Text {
  send(connection, offer_command(name, message, terms))
}

pub fn offer_command(name: Str, message: Str, terms: Str) -> Text {
  "offer {name} {message.size} {terms}\n{message}\n"
}

// The reply to a `next` that takes this message.
pub fn delivery(message: Str, lost: Int = 0) -> Text {
  "message {message.size} lost={lost}\n{message}\n"
}

// Asks from the connection "monitor".
pub fn stats() -> Text { send("monitor", "stats\n") }

// Whether a new client is turned away.
pub fn is_full() -> Bool {
  reply = send("newcomer", "next\n")
  close("newcomer")
  expect reply is "bye server-full\n" | "error not-subscribed\n"
  reply == "bye server-full\n"
}

// Stops the server, which has to exit with 0, and returns how long that took.
pub fn shut_down() -> Duration {
  since = checkpoint()
  send_sigterm()
  expect since.exit_codes() == [0]
  Duration.from_ms(checkpoint().at - since.at)
}

// A client that reads only when it's told to, and can close its sending side or reset.
pub fn connect_and_send(requests: Str) -> net.Conn {
  client = net.connect("127.0.0.1", 8090)
  client.add(requests)
  client
}

// Returns none if the connection is reset, which discards its replies.
pub fn read_to_end(client: net.Conn) -> Text? {
  var bytes = List<u8>()
  loop {
    match tasks.limit_waits(2m, () => Net.read(client, edit bytes, 65_536)) {
      :ok(_) => {}
      :closed => return bytes.utf8_lossy()
      :malformed => return none
      :timed_out | :canceled => panic("the connection didn't end")
    }
  }
}

// Leaves "ann" with a backlog of "b", and more replies than its socket can hold. The server holds
// some replies back, so their number and the last request decide which of its calls is blocked.
pub fn block_reader(policy: Str) {
  last_request = each("", "publish other 1\nx\n", "subscribe news 1 drop\n")
  requests = "next 60000\n" + "stats\n".repeat(each(700, 1100, 3000)) + last_request
  expect send("ann", "subscribe news 2 {policy}\n{requests}") == "ok reader=1\n"
  publish("news", ["a", "b"])
}
