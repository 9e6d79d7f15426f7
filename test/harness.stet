// Starts the built broker and talks to it, for the scripts in this folder.
import exec
import net
import settings
import sockets { Sockets }
import server/listener { Connection }

pub fn listen_port() -> net.Port { settings.port("PORT") else panic("PORT isn't set") }

pub fn command(options: [Text]) -> exec.Command {
  program = Env.get("PROGRAM") else panic("PROGRAM isn't set")
  var words: List<Text> = ["--listen", "127.0.0.1:{listen_port()}"]
  words.extend(options)
  exec.any_program(program, words)
}

pub fn start(options: [Text] = []) -> exec.Child {
  :started(server) = exec.start(command(options), exec.Start { output: :pipe, error: :inherit })
    else panic("the server didn't start")
  if Exec.stream(server, :output)?.next() is none { panic("the server didn't start") }
  server
}

pub fn stop(server: exec.Child) {
  if exec.stop(server, :term, 10s) is not :exited(0) { panic("the server didn't stop cleanly") }
}

pub unique type Client { socket: net.Conn, pub connection: Connection }

fn Client.new(take socket: net.Conn) -> Client {
  connection = listener.wrap_outgoing(socket.id(), 30s)
  Client { socket, connection }
}

pub fn connect() -> Client { Client(net.connect("127.0.0.1", listen_port())) }

// The client's system takes only about this many bytes that the client hasn't read.
pub fn connect_with_buffer(size: Int) -> Client {
  :ok(socket) = Sockets.open(:ipv4) else panic("there's no socket")
  :done = Sockets.set_option(socket, :receive_buffer, :number(size)) else panic("it has no buffer")
  :connected = Sockets.connect(socket, "127.0.0.1", listen_port()) else panic("it didn't connect")
  Client(socket)
}

pub fn Client.read_line(edit self) -> Text { @connection.read_line(300).utf8_lossy() }

// Fails if the connection is reset.
pub fn Client.read_to_end(edit self) -> Text {
  var bytes = List<u8>()
  loop {
    bytes.extend(@connection.read_some(65_536) catch :closed { return bytes.utf8_lossy() })
  }
}

pub fn Client.send_now(edit self, request: [u8]) {
  @connection.send(request)
  @connection.flush()
}

pub fn Client.ask(edit self, request: [u8]) -> Text {
  @connection.send(request)
  @read_line()
}

// Subscribes on `terms`, and sends `asked_ahead` waiting `next`s in the same write.
pub fn subscriber(terms: Str, asked_ahead: Size = 0) -> Client {
  var client = connect()
  reply = client.ask("subscribe {terms}\n" + "next 60000\n".repeat(asked_ahead))
  if not reply.starts_with("ok reader=") { panic("the subscribe got {reply}") }
  client
}

pub const burst_size = 200

// Has each author send its own command for a burst of five-byte messages, all at about the same
// time. Each message names its author and its number.
pub fn send_bursts(edit authors: [Client], commands: [Text]) {
  bursts = List.filled_by(authors.size, author => {
    List.filled_by(burst_size, i => "{commands[author]}\n{author}:{i.zero_pad(3)}\n").join("")
  })

  for i, edit author in authors { author.send_now(bursts[i]) }
}

// Reads all of the bursts. Each author's messages have to come in order.
pub fn expect_every_message(edit reader: Client, author_count: Int) {
  var seen = List.filled(author_count, 0)
  for _ in 0..author_count * burst_size {
    expect_line(reader.read_line(), "message 5 lost=0")
    message = reader.read_line()
    author = number_in(message.first_bytes(1))
    expect_line(message, "{author}:{seen[author].zero_pad(3)}")
    seen[author] += 1
  }
}

pub fn expect_line(actual: Str, expected: Str) {
  if actual != expected { panic("expected {expected}, but got {actual}") }
}

pub fn number_in(text: Str) -> Int { text.to_int() else panic("{text} isn't a number") }
