// Who has a place at the broker, and how long a connection keeps it once it has ended.
import net
import server/scenarios { wait, write_bytes_until }
import ../main { with_options, with_server }
import ./client {
  block_reader, connect_and_send, delivery, is_full, last_words, publish, read_to_end, receive,
  send, stats, subscribe,
}

with scenarios

test "a client beyond the limit is turned away" {
  with_options(["--pages", "4", "--max-clients", "1"], () => {
    expect send("ann", "subscribe news 1 drop\n") == "ok reader=1\n"
    expect last_words("bob", "subscribe news 1 drop\n") == "bye server-full\n"
  })
}

// Has a client take the only place, and leaves it open for `scenario`.
fn with_place_taken(requests: Str, scenario: fn(net.Conn)) {
  with_options(["--max-clients", "1"], () => scenario(connect_and_send(requests)))
}

test "a client that has yet to send anything keeps its place for a few seconds" {
  with_place_taken("", _ => {
    wait(3s)
    expect is_full()
  })
}

test "a client that has sent nothing for longer gives way to a newcomer" {
  with_place_taken("", client => {
    wait(12s)
    expect not is_full()
    expect read_to_end(client) == "bye server-full\n"
  })
}

test "a client that has sent a command doesn't give way to a newcomer" {
  with_place_taken("next\n", _ => {
    wait(12s)
    expect is_full()
  })
}

test "a client that has had its goodbye gives way to a newcomer, although it hasn't closed" {
  with_place_taken("nonsense\n", client => {
    expect client.next()?.utf8_lossy() == "bye bad-command\n"
    wait(200ms)
    expect not is_full()
  })
}

test "only a reader may stay silent" {
  with_server(() => {
    expect send("reader", "subscribe news 1 drop\n") == "ok reader=1\n"
    expect send("other", "subscribe news 11 drop\n") == "error allowance-too-large\n"
    wait(5m)
    expect receive("other") == "bye idle\n"
    expect send("reader", "subscribe news 1 drop\n") == "error already-subscribed\n"
  })
}

test "even a reader may not stall in the middle of a command" {
  with_server(() => {
    subscribe("ann", "news 1 drop")
    expect send("ann", each("nex", "publish news 5\nab")) == ""
    wait(2m)
    expect last_words("ann", "") == "bye idle\n"
  })
}

test "a client that isn't a reader may not leave its replies" {
  with_options(["--pages", "40", "--max-clients", "1"], () => {
    _ = write_bytes_until("ann", "stats\n".repeat(5000), 1s, _ => true)
    wait(2m)
    subscribe("bob", "news 1 drop")
  })
}

test "a reader that can pay isn't cut off for being slow to take its replies" {
  with_server(() => {
    expect send("ann", "subscribe news 10 drop\n" + "next 60000\n".repeat(3)) == "ok reader=1\n"
    message = "x".repeat(40_000)
    publish("news", [message, message, message])
    wait(2m)
    expect stats().contains(" readers=1\n")
    expect receive("ann") == delivery(message).repeat(3)
  })
}

test "a reader that can pay keeps its backlog, however long it leaves its replies" {
  with_server(() => {
    block_reader(each("drop", "disconnect"))
    wait(each(2m, 24h))
    expect receive("ann").starts_with(delivery("a") + "pool ")
    expect send("ann", "next\n") == delivery("b")
  })
}

test "a reader that's dismissed gives up its connection, even if it never takes its replies" {
  with_options(["--pages", "40", "--max-clients", "2"], () => {
    // There are few enough replies that the server gets to the bad line.
    requests = "next 60000\n" + "stats\n".repeat(200) + each("eat pears", "x".repeat(300)) + "\n"
    expect send("ann", "subscribe news 10 drop\nnext 60000\n{requests}") == "ok reader=1\n"
    publish("news", ["x".repeat(40_000), "x".repeat(20_000)])
    wait(3m)
    for name in ["bob", "cat"] { subscribe(name, "news 1 drop") }
  })
}

const empty_pool = "pool pages=16 page-size=4096 granted=0 used=0 readers=0\n"

test "a client that has closed its side keeps its place until it has its replies, or for a minute" {
  with_options(["--pages", "16", "--max-clients", "1"], () => {
    client = connect_and_send("stats\n".repeat(1000))
    Net.shutdown(client)
    wait(5s)
    expect is_full()
    if each(true, false) {
      expect read_to_end(client) == empty_pool.repeat(1000)
      wait(100ms)
    } else {
      wait(60s)
      expect read_to_end(client) is none
    }

    expect not is_full()
  })
}

// Every way for a connection to end, short of a reset or a shutdown.
table Ending       | last_request: Str    | goodbye: Str {
  close            | ""                   | ""
  close_in_message | "publish t 5\nab"    | ""
  close_in_next    | "next 60000\n"       | ""
  bad_command      | "nonsense\n"         | "bye bad-command\n"
  large_message    | "publish t 65537\n"  | "bye too-long\n"
  long_message     | "publish t 1\nabc\n" | "bye too-long\n"
  silence          | ""                   | "bye idle\n"
  stall            | "publish t 5\nab"    | "bye idle\n"
  eviction         | ""                   | "bye cannot-pay\n"
}

// Has a client take the last place and end its connection, with more replies than its own side has
// room for. `scenario` gets the client, all that it's owed, and how long it may take none of that.
fn with_each_ending(scenario: fn(net.Conn, Str, Duration)) {
  ending = each(Ending.all)
  is_reader = match ending {
    :close_in_next | :eviction => true
    :silence => false
    else => each(true, false)
  }

  with_options(["--pages", "16", "--max-clients", "2"], () => {
    subscribe("author", "other 1 drop")
    (greeting, welcome) = if is_reader {
      ("subscribe t 1 disconnect\n", "ok reader=2\n")
    } else {
      ("", "")
    }

    client = connect_and_send(greeting + "publish u 0\n\n".repeat(4000) + ending.last_request)
    if ending.goodbye.is_empty() { Net.shutdown(client) }
    wait(1s)
    if ending is :eviction { publish("t", ["a", "b"]) }

    // A reader's allowance goes back at once, and its minute only starts when it has ended.
    is_still_reader = is_reader and ending is :stall
    expect send("author", "stats\n").contains(" granted={1 + Int(is_still_reader)} ")
    replies = welcome + "ok readers=0\n".repeat(4000) + ending.goodbye
    scenario(client, replies, if is_still_reader { 2m } else { 1m })
  })
}

test "however a connection ends, it keeps its place until its replies have been delivered" {
  with_each_ending((client, replies, _) => {
    // It takes several minutes over them, but never a minute without taking any.
    var taken = List<u8>()
    for _ in 0..4 {
      wait(50s)
      expect is_full()
      expect Net.read(client, edit taken, 4000) is :ok(_)
    }

    expect read_to_end(client) == replies[taken.size..] and replies.starts_with(taken)
    expect not is_full()
  })
}

test "however a connection ends, its replies are discarded once it has taken none for a minute" {
  with_each_ending((client, _, patience) => {
    wait(patience - 5s)
    expect is_full()
    wait(8s)
    expect not is_full()
    expect read_to_end(client) is none
  })
}
