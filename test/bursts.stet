// Checks that a reader who has already asked for its messages isn't overrun by a burst of them. A
// scene can't show this, since there the server's tasks take turns at every read.
import ./harness { Client, connect, expect_line }

const burst_size = 200

data Case { author_count: Int, do_authors_read: Bool, reader_count: Int, allowance: Int }

fn subscribe(edit client: Client, request: Str) {
  reply = client.ask(request)
  if not reply.starts_with("ok reader=") { panic("the subscribe got {reply}") }
}

// Each message names its author and its number, and each author's have to come in order.
fn expect_every_message(edit reader: Client, author_count: Int) {
  var seen = List.filled(author_count, 0)
  for _ in 0..author_count * burst_size {
    expect_line(reader.read_line(), "message 5 lost=0")
    message = reader.read_line()
    author = harness.number_in(message.first_bytes(1))
    expect_line(message, "{author}:{seen[author].zero_pad(3)}")
    seen[author] += 1
  }
}

fn check(name: Str, case: Case) {
  Console.print("{case}")
  requests = "next 60000\n".repeat(case.author_count * burst_size)
  var readers = List.filled_by(case.reader_count, _ => connect())
  for i, edit reader in readers {
    policy = if i % 2 == 0 { "disconnect" } else { "drop" }
    subscribe(edit reader, "subscribe {name} {case.allowance} {policy}\n{requests}")
  }

  var authors = List.filled_by(case.author_count, _ => connect())
  if case.do_authors_read {
    for edit author in authors { subscribe(edit author, "subscribe quiet 1 drop\n") }
  }

  bursts = List.filled_by(case.author_count, author => {
    List.filled_by(burst_size, i => "publish {name} 5\n{author}:{i.zero_pad(3)}\n").join("")
  })

  for i, edit author in authors {
    author.connection.send(bursts[i])
    author.connection.flush()
  }

  for edit reader in readers { expect_every_message(edit reader, case.author_count) }
  for edit author in authors {
    for _ in 0..burst_size {
      expect_line(author.read_line(), "ok readers={case.reader_count}")
    }
  }
}

fn main() {
  server = harness.start()
  var number = 0
  for do_authors_read in [false, true] {
    for reader_count in [1, 2, 5] {
      for (author_count, allowance) in [(1, 1), (2, 1), (5, 1), (2, 20), (5, 50)] {
        number += 1
        check("news-{number}", Case { author_count, do_authors_read, reader_count, allowance })
      }
    }
  }

  harness.stop(server)
}
