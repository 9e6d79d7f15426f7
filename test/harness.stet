// Starts the built broker and talks to it, for the scripts in this folder.
import exec
import net
import settings
import sockets { Sockets }
import server/listener { Connection }

pub fn listen_port() -> net.Port { settings.port("PORT") else panic("PORT isn't set") }

pub fn command(options: [Text]) -> exec.Command {
  program = Env.get("PROGRAM") else panic("PROGRAM isn't set")
  var words: List<Text> = ["--listen", "127.0.0.1:{listen_port()}"]
  words.extend(options)
  exec.any_program(program, words)
}

pub fn start(options: [Text] = []) -> exec.Child {
  :started(server) = exec.start(command(options), exec.Start { output: :pipe, error: :inherit })
    else panic("the server didn't start")
  if Exec.stream(server, :output)?.next() is none { panic("the server didn't start") }
  server
}

pub fn stop(server: exec.Child) {
  if exec.stop(server, :term, 10s) is not :exited(0) { panic("the server didn't stop cleanly") }
}

pub unique type Client { socket: net.Conn, pub connection: Connection }

fn Client.new(take socket: net.Conn) -> Client {
  connection = listener.wrap_outgoing(socket.id(), 30s)
  Client { socket, connection }
}

pub fn connect() -> Client { Client(net.connect("127.0.0.1", listen_port())) }

// The client's system takes only about this many bytes that the client hasn't read.
pub fn connect_with_buffer(size: Int) -> Client {
  :ok(socket) = Sockets.open(:ipv4) else panic("there's no socket")
  :done = Sockets.set_option(socket, :receive_buffer, :number(size)) else panic("it has no buffer")
  :connected = Sockets.connect(socket, "127.0.0.1", listen_port()) else panic("it didn't connect")
  Client(socket)
}

pub fn Client.read_line(edit self) -> Text { @connection.read_line(300).utf8_lossy() }

// Fails if the connection is reset.
pub fn Client.read_to_end(edit self) -> Text {
  var bytes = List<u8>()
  loop {
    bytes.extend(@connection.read_some(65_536) catch :closed { return bytes.utf8_lossy() })
  }
}

pub fn Client.send_now(edit self, request: [u8]) {
  @connection.send(request)
  @connection.flush()
}

pub fn Client.ask(edit self, request: [u8]) -> Text {
  @connection.send(request)
  @read_line()
}

pub fn expect_line(actual: Str, expected: Str) {
  if actual != expected { panic("expected {expected}, but got {actual}") }
}

pub fn number_in(text: Str) -> Int { text.to_int() else panic("{text} isn't a number") }
