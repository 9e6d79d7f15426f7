// Checks on real sockets that a reader that's disconnected for not paying gets its last messages
// and its goodbye, although it goes on asking.
import tasks
import ./harness { connect, expect_line, subscriber }

fn message(number: Int) -> Text { number.zero_pad(4000) }

fn check(name: Str, asked_ahead: Int, pause: Duration, pace: Duration) {
  var reader = subscriber("{name} 16 disconnect", asked_ahead), author = connect()
  for number in 0..asked_ahead + 17 {
    expect_line(author.ask("publish {name} 4000\n{message(number)}\n"), "ok readers=1")
    _ = tasks.sleep(2ms)
  }

  _ = tasks.sleep(pause)
  for number in 0..asked_ahead {
    expect_line(reader.read_line(), "message 4000 lost=0")
    expect_line(reader.connection.read_line(4000).utf8_lossy(), message(number))
    reader.send_now("next 60000\n")
    _ = tasks.sleep(pace)
  }

  expect_line(reader.read_to_end(), "bye cannot-pay\n")
}

fn main() {
  server = harness.start()
  _ = tasks.all(
    () => check("a", 50, 3s, 0s),
    () => check("b", 50, 10s, 0s),
    () => check("c", 50, 0s, 300ms),
    () => check("d", 10, 3s, 10ms),  // These all fit on the reader's side before it reads.
  )
  harness.stop(server)
}
