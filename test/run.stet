// Runs the built broker at its default size, with a thousand readers and the largest messages.
import ./harness { Client, connect, expect_line, number_in }

const reader_count = 1000
const largest = 65_536

fn message(number: Int) -> List<u8> { List.filled_by(largest, at => u8((at + number) % 251)) }

fn expect_message(edit client: Client, number: Int, lost: Int) {
  expect_line(client.ask("next 5000\n"), "message {largest} lost={lost}")
  if client.connection.read_exact(largest) != message(number) {
    panic("message {number} is damaged")
  }

  expect_line(client.read_line(), "")
}

// Checks the pool's line, and that the readers' fractions add up to its pages in use.
fn expect_stats(edit client: Client, granted: Int, used: Int, readers: Int) {
  expect_line(
    client.ask("stats\n"),
    "pool pages=16384 page-size=4096 granted={granted} used={used} readers={readers}",
  )

  denominator = 720_720
  var total = 0
  for _ in 0..readers {
    line = client.read_line()
    (top, bottom) = (line.cut_last('=').1 else panic("no charge")).cut('/')
    total += number_in(top) * denominator / number_in(bottom else "1")
  }

  if total != used * denominator { panic("the charges don't add up") }
}

fn main() {
  server = harness.start()

  // Each reader could pay for one message alone, and between them they can hold a thousand.
  name = "n".repeat(128)
  var author = connect(), readers = List<Client>()
  for i in 0..reader_count {
    var reader = connect()
    policy = if i % 2 == 0 { "drop" } else { "disconnect" }
    expect_line(reader.ask("subscribe {name} 16 {policy}\n"), "ok reader={i + 1}")
    readers.push(reader)
  }

  for number in 0..=reader_count {
    if number == reader_count { expect_stats(edit author, 16_000, 16_000, 1000) }
    request = concat(["publish {name} {largest}\n", message(number), "\n"])
    expect_line(author.ask(request), "ok readers=1000")
  }

  // That was one too many. Half were disconnected, and the rest can hold only half as much.
  expect_stats(edit author, 8000, 8000, 500)
  for i in 1..reader_count by 2 { expect_line(readers[i].read_line(), "bye cannot-pay") }

  // Once one of them has read it all, the others can't share as much, so they lose one more.
  for number in 501..=1000 {
    expect_message(edit readers[0], number, if number == 501 { 501 } else { 0 })
  }

  expect_stats(edit author, 8000, 499 * 16, 500)
  expect_message(edit readers[2], 502, 502)

  // One takes the largest allowance. Only the one that has read it all can have the smallest.
  expect_line(readers[2].ask("resize 4097\n"), "error allowance-too-large")
  expect_line(readers[2].ask("resize {"9".repeat(249)}\n"), "error allowance-too-large")
  expect_line(readers[2].ask("resize 4096\n"), "ok allowance=4096")
  expect_line(readers[4].ask("resize 1\n"), "error backlog-too-large")
  expect_line(readers[0].ask("resize 1\n"), "ok allowance=1")
  expect_stats(edit author, 498 * 16 + 4096 + 1, 498 * 16, 500)
  expect_message(edit readers[4], 503, 503)

  harness.stop(server)
}
