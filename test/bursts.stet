// Checks that a reader who has already asked for its messages isn't overrun by a burst of them. A
// scene can't show this, since there the server's tasks take turns at every read.
import ./harness { burst_size, connect, expect_every_message, expect_line, send_bursts, subscriber }

data Case { author_count: Int, do_authors_read: Bool, reader_count: Int, allowance: Int }

fn check(name: Str, case: Case) {
  Console.print("{case}")
  var readers = List.filled_by(case.reader_count, i => {
    policy = if i % 2 == 0 { "disconnect" } else { "drop" }
    subscriber("{name} {case.allowance} {policy}", asked_ahead: case.author_count * burst_size)
  })

  var authors = List.filled_by(case.author_count, _ => {
    if case.do_authors_read { subscriber("quiet 1 drop") } else { connect() }
  })

  send_bursts(edit authors, List.filled(case.author_count, "publish {name} 5"))
  for edit reader in readers { expect_every_message(edit reader, case.author_count) }
  for edit author in authors {
    for _ in 0..burst_size {
      expect_line(author.read_line(), "ok readers={case.reader_count}")
    }
  }
}

fn main() {
  server = harness.start()
  var number = 0
  for do_authors_read in [false, true] {
    for reader_count in [1, 2, 5] {
      for (author_count, allowance) in [(1, 1), (2, 1), (5, 1), (2, 20), (5, 50)] {
        number += 1
        check("news-{number}", Case { author_count, do_authors_read, reader_count, allowance })
      }
    }
  }

  harness.stop(server)
}
