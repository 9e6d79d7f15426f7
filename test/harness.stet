// Starts the built broker and talks to it, for the scripts in this folder.
import exec
import net
import settings
import server/listener { Connection }

pub fn listen_port() -> net.Port { settings.port("PORT") else panic("PORT isn't set") }

pub fn command(options: [Text]) -> exec.Command {
  program = Env.get("PROGRAM") else panic("PROGRAM isn't set")
  var words: List<Text> = ["--listen", "127.0.0.1:{listen_port()}"]
  words.extend(options)
  exec.any_program(program, words)
}

pub fn start(options: [Text] = []) -> exec.Child {
  :started(server) = exec.start(command(options), exec.Start { output: :pipe, error: :inherit })
    else panic("the server didn't start")
  if Exec.stream(server, :output)?.next() is none { panic("the server didn't start") }
  server
}

pub fn stop(server: exec.Child) {
  if exec.stop(server, :term, 10s) is not :exited(0) { panic("the server didn't stop cleanly") }
}

pub unique type Client { socket: net.Conn, pub connection: Connection }

pub fn connect() -> Client {
  socket = net.connect("127.0.0.1", listen_port())
  connection = listener.wrap_outgoing(socket.id(), 30s)
  Client { socket, connection }
}

pub fn Client.read_line(edit self) -> Text { @connection.read_line(300).utf8_lossy() }

pub fn Client.ask(edit self, request: [u8]) -> Text {
  @connection.send(request)
  @read_line()
}

pub fn expect_line(actual: Str, expected: Str) {
  if actual != expected { panic("expected {expected}, but got {actual}") }
}

pub fn number_in(text: Str) -> Int { text.to_int() else panic("{text} isn't a number") }
