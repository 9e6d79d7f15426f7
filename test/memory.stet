// Checks the built broker's memory against the bound in README.md, while the pool is full and every
// reader is blocked on a reply that it doesn't read, while every connection has an offer waiting,
// and once connections have ended with their replies unread.
import exec
import io
import net
import tasks
import ./harness { Client, connect, expect_line, number_in }

const kib = 1024
const mib = 1024 * kib
const largest = 65_536

// These come from README.md, and not from the code that they judge.
const at_start = (64 + 16) * mib
fn per_connection(max_clients: Int) -> Int { 256 * kib + 256 * max_clients }
const per_socket = 384 * kib

fn process_file(server: exec.Child, name: Str) -> Text {
  io.read("/proc/{Exec.pid(server)}/{name}").utf8_lossy()
}

// The most memory that the server has ever had resident.
fn peak_memory(server: exec.Child) -> Int {
  status = process_file(server, "status")
  line = status.lines().first_where(each => each.starts_with("VmHWM:")) else panic("no VmHWM")
  number_in(line.words().list()[1]) * kib
}

fn processor_ticks(server: exec.Child) -> Int {
  stat = process_file(server, "stat")
  fields = (stat.cut_last(')').1 else panic("no command name")).words().list()
  number_in(fields[11]) + number_in(fields[12])
}

data Queued { to_send: Int, to_read: Int }

// What the system holds for each socket on the server's side, even those that the server has
// closed.
fn socket_queues() -> List<Queued> {
  port = ":{Int(harness.listen_port()).hex(4).upper_ascii()}"

  // The file repeats some rows if other sockets come and go while it's being read.
  var by_client = Map<Text, Queued>()
  table_text = io.read("/proc/net/tcp").utf8_lossy()
  for line in table_text.lines() {
    fields = line.words().list()
    if not fields[1].ends_with(port) { continue }
    sizes = fields[4].split(':').map(queue => queue.parse_digits(16) else panic("no queue's size"))
    by_client[fields[2]] = Queued { to_send: sizes[0], to_read: sizes[1] }
  }

  by_client.values()
}

fn fullest_socket() -> Int {
  socket_queues().map(queued => queued.to_send + queued.to_read).max()
    else panic("the server has no sockets")
}

// The server stops working once every socket is full.
fn wait_until_idle(server: exec.Child) {
  for _ in 0..100 {
    before = processor_ticks(server)
    _ = tasks.sleep(500ms)
    if processor_ticks(server) == before { return }
  }

  panic("the server is still busy")
}

fn expect_at_most(what: Str, actual: Int, limit: Int) {
  Console.print("{what}: {actual / kib} KiB, of at most {limit / kib}")
  if actual > limit { panic("{what}: {actual} bytes is over the limit of {limit}") }
}

// Has each reader send `requests` and read nothing.
fn check_blocked_readers(max_clients: Int, reader_count: Int, requests: Str) {
  server = harness.start(["--max-clients", "{max_clients}"])
  started_with = peak_memory(server)
  expect_at_most("at the start", started_with, at_start)

  name = "n".repeat(128)
  var author = connect(), readers = List<Client>()
  for id in 1..=reader_count {
    var reader = connect()
    expect_line(reader.ask("subscribe {name} {16_000 / reader_count} drop\n"), "ok reader={id}")
    readers.push(reader)
  }

  publish = "publish {name} {largest}\n{"x".repeat(largest)}\n"
  for _ in 0..1000 {
    expect_line(author.ask(publish), "ok readers={reader_count}")
  }

  for edit reader in readers { reader.send_now(requests) }
  wait_until_idle(server)

  // Nobody was cut off to save memory, and others are still served.
  expect_line(author.ask(publish), "ok readers={reader_count}")
  expect_at_most(
    "for {reader_count} blocked readers",
    peak_memory(server) - started_with,
    (reader_count + 1) * per_connection(max_clients),
  )

  readers.clear()
  harness.stop(server)
}

// Each sender has had the largest replies, and has a second offer behind the one that's waiting.
fn check_waiting_offers(max_clients: Int) {
  server = harness.start(["--max-clients", "{max_clients}"])
  started_with = peak_memory(server)

  body = "{"x".repeat(largest)}\n"
  var reader = connect(), senders = List.filled_by(max_clients - 1, _ => connect())
  expect_line(reader.ask("subscribe full 16 disconnect\n"), "ok reader=1")
  expect_line(reader.ask("publish full {largest}\n{body}"), "ok readers=1")
  for i, edit sender in senders {
    expect_line(sender.ask("subscribe news 16 drop\n"), "ok reader={i + 2}")
  }

  expect_line(reader.ask("publish news {largest}\n{body}"), "ok readers={senders.size}")
  for edit sender in senders {
    sender.connection.send("stats\nnext\n" + "offer full {largest} 60000 refuse\n{body}".repeat(2))
    while not sender.read_line().starts_with("message ") {}
    _ = sender.connection.read_exact(body.size)
  }

  _ = tasks.sleep(1s)  // The server is never quite idle, since each wait checks for a shutdown.
  expect_line(
    reader.ask("stats\n"),
    "pool pages=16384 page-size=4096 granted={16 * max_clients} used=16 readers={max_clients}",
  )
  for _ in 0..max_clients { _ = reader.read_line() }

  // They all go in, as fast as the reader makes room.
  for _ in 0..=2 * senders.size {
    expect_line(reader.ask("next 5000\n"), "message {largest} lost=0")
    _ = reader.connection.read_exact(body.size)
  }

  for edit sender in senders {
    for _ in 0..2 { expect_line(sender.read_line(), "ok readers=1 short=0") }
  }

  expect_at_most(
    "for {senders.size} waiting offers",
    peak_memory(server) - started_with,
    max_clients * per_connection(max_clients),
  )

  senders.clear()
  harness.stop(server)
}

// The pool would fit in this limit, but not the buffers of 1024 connections as well.
fn check_refuses_too_little_memory() {
  limited = exec.Start { error: :pipe, env: [exec.Variable { name: "STET_MEMORY", value: "512M" }] }
  ended = exec.run(harness.command([]), limited, timeout: 10s)
  if ended.code() != 2 or not ended.error.contains("isn't enough memory") {
    panic("the server didn't refuse to start")
  }
}

// The system gives a fast connection larger buffers, which the client can then fill.
fn check_full_socket() {
  server = harness.start()
  var reader = connect(), author = connect()
  expect_line(reader.ask("subscribe news 4000 drop\n"), "ok reader=1")
  message = "{largest}\n{"x".repeat(largest)}\n"
  for _ in 0..200 {
    expect_line(author.ask("publish news {message}"), "ok readers=1")
  }

  for _ in 0..2000 { reader.connection.send("publish nobody {message}") }
  for _ in 0..2000 { expect_line(reader.read_line(), "ok readers=0") }

  _ = tasks.within(1s, () => {
    reader.connection.send("next\n".repeat(2 * mib)) catch _ {}
  })

  wait_until_idle(server)
  expect_at_most("in one socket", fullest_socket(), per_socket)

  _ = take reader
  harness.stop(server)
}

// Each client asks for far more than its socket takes, and ends without reading. With no last line,
// it closes its sending side.
fn check_finished_connections(last_line: Str, goodbye: Str) {
  server = harness.start(["--pages", "16", "--max-clients", "4"])
  reply = "pool pages=16 page-size=4096 granted=0 used=0 readers=0"
  var clients = List<Client>()
  for _ in 0..100 {
    client = harness.connect_with_buffer(2048)
    _ = Net.write(client.connection.socket, "stats\n".repeat(1000) + last_line)
    if last_line.is_empty() { Net.shutdown(client.connection.socket) }
    clients.push(client)
    _ = tasks.sleep(5ms)
    waiting = socket_queues().count(queued => queued.to_send > reply.size)
    if waiting > 4 { panic("{waiting} connections have replies waiting") }
  }

  _ = tasks.sleep(5s)
  for _ in 0..1000 { expect_line(clients[0].read_line(), reply) }
  expect_line(clients[0].read_to_end(), goodbye)
  var newcomer = connect()
  expect_line(newcomer.ask("stats\n"), reply)

  for client in clients { Net.reset_on_close(client.connection.socket) }
  clients.clear()
  harness.stop(server)
}

fn main() {
  check_refuses_too_little_memory()
  if not io.exists("/proc/self/status") {
    io.save(
      "{Env.get("SKIP_FILE") else panic("SKIP_FILE isn't set")}",
      "measuring memory needs /proc",
    )
    return
  }

  check_full_socket()
  check_finished_connections("", "")
  check_finished_connections("nonsense\n", "bye bad-command\n")

  // With many clients the largest reply is a `stats`, and with few it's a message.
  check_blocked_readers(1024, 1000, "stats\n".repeat(200))
  check_blocked_readers(101, 100, "stats\nnext\n".repeat(1000))

  check_waiting_offers(1000)
  check_waiting_offers(100)
}
