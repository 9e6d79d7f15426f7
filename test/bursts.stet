// Checks that a reader who has already asked for its messages isn't overrun by a burst of them. A
// scene can't show this, since there the server's tasks take turns at every read.
import ./harness { connect, expect_line }

fn main() {
  server = harness.start()
  var reader = connect(), author = connect()
  expect_line(reader.ask("subscribe news 1 disconnect\nnext 60000\nnext 60000\n"), "ok reader=1")
  expect_line(author.ask("publish news 1\na\npublish news 1\nb\n"), "ok readers=1")
  for message in ["a", "b"] {
    expect_line(reader.read_line(), "message 1 lost=0")
    expect_line(reader.read_line(), message)
  }

  harness.stop(server)
}
