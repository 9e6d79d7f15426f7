// Checks that an offer can be withdrawn, and runs out of time, while hundreds of messages are
// waiting for hundreds of readers. A scene can't show this, since there work takes no time.
import tasks
import ./harness { Client, connect, expect_line }

// Each sender sends its command twice, with a one-byte message. Once the offer that's being checked
// has ended, all but `patient` of them reset, to save time.
data Crowd { readers: Int, allowance: Int, senders: Int, patient: Int, command: Text }

const publishers = Crowd {
  readers: 700,
  allowance: 16,
  senders: 300,
  patient: 300,
  command: "publish t 1",
}

const forcers = Crowd {
  readers: 500,
  allowance: 1,
  senders: 500,
  patient: 50,
  command: "offer t 1 0 force",
}

// Returns whether the reader got the offered message, among all of the others.
fn read_all(edit reader: Client, crowd: Crowd) -> Bool {
  var count = 0, has_offered = false
  loop {
    header = reader.read_line()
    if not header.ends_with(" lost=0") { panic("a reader got {header}") }
    match reader.read_line() {
      "GONE" => has_offered = true
      "end" => break
      else => count += 1
    }
  }

  if not (2 * crowd.patient <= count <= 2 * crowd.senders) {
    panic("a reader got {count} messages")
  }

  has_offered
}

// Calls `make_offer` while the topic is busy. It returns whether its message has gone in, and the
// readers have to agree.
fn check<E>(crowd: Crowd, make_offer: fn() -> Bool fails E) {
  Console.print("{crowd}")
  server = harness.start()
  var readers = List.filled_by(crowd.readers, _ => connect())
  for i, edit reader in readers {
    reply = reader.ask("subscribe t {crowd.allowance} drop\n" + "next 60000\n".repeat(3000))
    expect_line(reply, "ok reader={i + 1}")
  }

  // These are all in before any starts, so that they line up together.
  var senders = List.filled_by(crowd.senders, _ => connect())
  for edit sender in senders { expect_line(sender.ask("next\n"), "error not-subscribed") }
  for edit sender in senders { sender.send_now("{crowd.command}\nx\n".repeat(2)) }
  _ = tasks.sleep(500ms)
  has_gone_in = make_offer()

  for sender in senders[crowd.patient..] { Net.reset_on_close(sender.connection.socket) }
  senders.truncate(crowd.patient)
  for edit sender in senders {
    for _ in 0..2 {
      if not sender.read_line().starts_with("ok readers=") { panic("a message didn't go in") }
    }
  }

  _ = senders[0].ask("publish t 3\nend\n")
  for edit reader in readers {
    if read_all(edit reader, crowd) != has_gone_in {
      panic("the readers and the sender disagree about the offer")
    }
  }

  readers.clear()
  harness.stop(server)
}

// On a fast machine the crowd may have gone, and then the offer goes in before the reset.
fn offer_and_reset(fallback: Str) -> Bool {
  var sender = connect()
  sender.send_now("offer t 4 60000 {fallback}\nGONE\n")
  _ = tasks.sleep(200ms)
  Net.reset_on_close(sender.connection.socket)
  Net.peek(sender.connection.socket) is :has_input
}

fn offer_briefly() -> Bool {
  var sender = connect()
  started = Clock.monotonic()
  reply = sender.ask("offer t 4 100 refuse\nGONE\n")
  waited = Clock.monotonic() - started
  Console.print("{reply}, after {waited}")
  if waited > 600ms { panic("the reply came over half a second late") }
  if reply.starts_with("ok ") { return true }
  if not reply.starts_with("error no-room short=") { panic("the offer got {reply}") }
  false
}

fn main() {
  for fallback in ["refuse", "force"] { check(publishers, () => offer_and_reset(fallback)) }
  for crowd in [publishers, forcers] { check(crowd, offer_briefly) }
}
