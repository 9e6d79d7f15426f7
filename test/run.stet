// Runs the built broker at its default size, with a thousand readers and the largest messages.
import exec
import net
import settings
import server/listener { Connection }

const reader_count = 1000
const largest = 65_536

unique type Client { socket: net.Conn, connection: Connection }

fn connect(port: net.Port) -> Client {
  socket = net.connect("127.0.0.1", port)
  connection = listener.wrap_outgoing(socket.id(), 30s)
  Client { socket, connection }
}

fn Client.read_line(edit self) -> Text { @connection.read_line(300).utf8_lossy() }

fn Client.ask(edit self, request: [u8]) -> Text {
  @connection.send(request)
  @read_line()
}

fn expect_line(actual: Str, expected: Str) {
  if actual != expected { panic("expected {expected}, but got {actual}") }
}

fn message(number: Int) -> List<u8> { List.filled_by(largest, at => u8((at + number) % 251)) }

fn Client.expect_message(edit self, number: Int, lost: Int) {
  expect_line(@ask("next 5000\n"), "message {largest} lost={lost}")
  if @connection.read_exact(largest) != message(number) { panic("message {number} is damaged") }
  expect_line(@read_line(), "")
}

// Checks the pool's line, and that the readers' fractions add up to its pages in use.
fn Client.expect_stats(edit self, granted: Int, used: Int, readers: Int) {
  expect_line(
    @ask("stats\n"),
    "pool pages=16384 page-size=4096 granted={granted} used={used} readers={readers}",
  )

  denominator = 720_720
  var total = 0
  for _ in 0..readers {
    line = @read_line()
    (top, bottom) = (line.cut_last('=').1 else panic("no charge")).cut('/')
    total += number_in(top) * denominator / number_in(bottom else "1")
  }

  if total != used * denominator { panic("the charges don't add up") }
}

fn number_in(text: Str) -> Int { text.to_int() else panic("{text} isn't a number") }

fn main() {
  program = Env.get("PROGRAM") else panic("PROGRAM isn't set")
  port = settings.port("PORT") else panic("PORT isn't set")
  command = exec.any_program(program, ["--listen", "127.0.0.1:{port}"])
  :started(server) = exec.start(command, exec.Start { output: :pipe, error: :inherit })
    else panic("the server didn't start")
  if Exec.stream(server, :output)?.next() is none { panic("the server didn't start") }

  // Each reader could pay for one message alone, and between them they can hold a thousand.
  name = "n".repeat(128)
  var author = connect(port), readers = List<Client>()
  for i in 0..reader_count {
    var reader = connect(port)
    policy = if i % 2 == 0 { "drop" } else { "disconnect" }
    expect_line(reader.ask("subscribe {name} 16 {policy}\n"), "ok reader={i + 1}")
    readers.push(reader)
  }

  for number in 0..=reader_count {
    if number == reader_count { author.expect_stats(16_000, 16_000, 1000) }
    request = concat(["publish {name} {largest}\n", message(number), "\n"])
    expect_line(author.ask(request), "ok readers=1000")
  }

  // That was one too many. Half were disconnected, and the rest can hold only half as much.
  author.expect_stats(8000, 8000, 500)
  for i in 1..reader_count by 2 { expect_line(readers[i].read_line(), "bye cannot-pay") }

  // Once one of them has read it all, the others can't share as much, so they lose one more.
  for number in 501..=1000 {
    readers[0].expect_message(number, if number == 501 { 501 } else { 0 })
  }

  author.expect_stats(8000, 499 * 16, 500)
  readers[2].expect_message(502, 502)

  if exec.stop(server, :term, 10s) is not :exited(0) { panic("the server didn't stop cleanly") }
}
