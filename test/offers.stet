// Checks offers on real sockets: streams of them, half-closed and reset senders, and a shutdown.
import net
import tasks
import ./harness { burst_size, connect, expect_every_message, expect_line, send_bursts, subscriber }

const stream_size = 5000

fn expect_pool(ending: Str) {
  var monitor = connect()
  line = monitor.ask("stats\n")
  if not line.ends_with(ending) { panic("expected {ending}, but got {line}") }
}

// It writes past the connection's buffer, so that another task can read the replies meanwhile.
fn send_and_close(socket: net.ConnId, requests: Str) {
  if Net.write(socket, requests) is not :sent { panic("the requests weren't sent") }
  Net.shutdown(socket)
}

fn check_slow_readers_lose_nothing() {
  var clients = [1, 16, 256].map(pages => subscriber("g {pages} disconnect"))
  clients.push(connect())
  socket = clients[3].connection.socket
  requests = List.filled_by(stream_size, i => "offer g 64 5000 refuse\n{i.zero_pad(64)}\n").join("")
  _ = tasks.all(
    () => tasks.each(edit clients, (at, client) => {
      for i in 0..stream_size {
        if at == 3 {
          expect_line(client.read_line(), "ok readers=3 short=0")
        } else {
          expect_line(client.ask("next 5000\n"), "message 64 lost=0")
          expect_line(client.read_line(), i.zero_pad(64))
        }
      }
    }),
    () => send_and_close(socket, requests),
  )

  expect_pool(" used=0 readers=3")
}

// The reader has asked for every message, so it loses none, whatever mix of senders it meets.
fn check_reader_that_has_asked(name: Str, commands: [Text]) {
  var reader = subscriber("{name} 1 disconnect", asked_ahead: commands.size * burst_size)
  var authors = commands.map(_ => connect())
  send_bursts(edit authors, commands)
  expect_every_message(edit reader, commands.size)
}

fn check_reset_withdraws() {
  var reader = subscriber("reset 1 drop"), sender = subscriber("other 1 drop")
  expect_line(sender.ask("publish reset 1\n0\noffer reset 1 60000 force\nx\n"), "ok readers=1")
  Net.reset_on_close(sender.connection.socket)
  _ = take sender
  _ = tasks.sleep(2s)
  expect_pool(" granted=1 used=1 readers=1")
  expect_line(reader.ask("next\n"), "message 1 lost=0")
  expect_line(reader.read_line(), "0")
  expect_line(reader.ask("next\n"), "none lost=0")
}

fn main() {
  server = harness.start()
  check_slow_readers_lose_nothing()
  check_reader_that_has_asked("one", ["offer one 5 0 force"])
  check_reader_that_has_asked("mix", [
    "offer mix 5 0 force",
    "offer mix 5 1 force",
    "offer mix 5 60000 refuse",
    "publish mix 5",
  ])
  check_reset_withdraws()

  var reader = subscriber("h 1 drop"), sender = connect()
  expect_line(sender.ask("publish h 1\n0\noffer h 1 60000 force\nx\n"), "ok readers=1")
  harness.stop(server)
  expect_line(reader.read_line(), "bye shutting-down")
  expect_line(sender.read_line(), "bye shutting-down")
}
