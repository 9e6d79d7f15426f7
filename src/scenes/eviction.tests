// Readers that are disconnected because they can't pay.
import server/scenarios { close, wait }
import ../main { with_options, with_server }
import ./client {
  block_reader, connect_and_send, delivery, last_words, offer, offer_command, publish, read_to_end,
  receive, send, send_briefly, stats, subscribe,
}

with scenarios

test "a reader is disconnected as soon as someone's publish, read or exit leaves it unable to pay" {
  with_server(() => {
    subscribe("rich", "news 10 drop")
    subscribe("poor", "news 1 disconnect")
    publish("news", ["a", "b"])
    expect receive("poor") == ""
    match each("publish", "read", "exit") {
      "publish" => publish("news", ["c"])
      "read" => expect send("rich", "next\n") == delivery("a")
      else => close("rich")
    }

    expect last_words("poor", "") == "bye cannot-pay\n"
    expect not stats().contains("reader 2 ")
  })
}

test "many readers who owe exactly their allowance stay, and go when they owe more" {
  with_server(() => {
    for id in 1..=17 { subscribe("reader-{id}", "news 1 disconnect") }
    publish("news", List.filled(16, "a"))
    for id in 18..=34 { subscribe("reader-{id}", "news 1 disconnect") }
    publish("news", ["b", "c"])

    // Each of the first 17 owes 16/17 + 2/34, and the others' 2/34 are rounded to make one page.
    report = stats()
    expect report.starts_with("pool pages=40 page-size=4096 granted=34 used=18 readers=34\n")
    expect report.count(" backlog=18 charge=1\n") == 17
    expect report.count(" backlog=2 charge=8479/144144\n") == 12
    expect report.count(" backlog=2 charge=3533/60060\n") == 5

    publish("news", ["d"])
    for id in 1..=17 { expect last_words("reader-{id}", "") == "bye cannot-pay\n" }
    expect send("reader-18", "next\n") == delivery("b")
  })
}

test "a waiting reader hears of a message that it can't pay for" {
  with_server(() => {
    subscribe("ann", "news 1 drop")
    subscribe("bob", "news 1 disconnect")
    for name in ["ann", "bob"] { expect send(name, "next 60000\n") == "" }
    publish("news", ["x".repeat(9000)])
    expect receive("ann") == "none lost=1\n"
    expect last_words("bob", "") == "bye cannot-pay\n"
  })
}

test "a reader that can't pay gives up its connection, even if it never takes its replies" {
  with_options(["--pages", "40", "--max-clients", "2"], () => {
    block_reader("disconnect")
    publish("news", ["c", "d"])
    wait(2m)
    for name in ["bob", "cat"] { subscribe(name, "news 1 drop") }
  })
}

test "an evicted reader gets its last replies and its goodbye, whatever it sends in its minute" {
  with_server(() => {
    // The messages fit on the reader's side, or wait on the broker's, or block the broker.
    count = each(1, 2, 3)
    message = "m".repeat(25_000)
    unfinished = each("", "nex", "publish other 5\nab")
    client =
      connect_and_send("subscribe t 7 disconnect\n" + "next 60000\n".repeat(count) + unfinished)
    wait(1s)
    publish("t", List.filled(count + 2, message))
    expect stats().contains(" readers=0\n")

    wait(each(3s, 50s))
    line = each("next 60000\n", "nonsense\n", "x".repeat(300), "x".repeat(500_000), "")
    if line.is_empty() { Net.shutdown(client) } else { client.add(line) }
    wait(3s)
    expect read_to_end(client)
      == "ok reader=1\n" + delivery(message).repeat(count) + "bye cannot-pay\n"
  })
}

test "a reader that's evicted partway through a publish doesn't get it published" {
  with_options([], () => {
    subscribe("kim", "u 1 drop")
    subscribe("ann", "t 1 disconnect")
    expect send("ann", "publish u 5\nab") == ""
    publish("t", ["1", "2"])
    expect last_words("ann", "cde\n") == "bye cannot-pay\n"
    expect send("kim", "next 200\n") == "none lost=0\n"
  })
}

test "a sender that can't pay loses its offer, whichever topic it reads" {
  with_server(() => {
    name = each("news", "sport")
    subscribe("ann", "news 5 drop")
    publish("news", ["0"])
    subscribe("pam", "{name} 1 disconnect")
    expect offer("pam", "news", "x".repeat(5 * 4096), "60000 force") == ""
    expect offer("quin", "news", "1", "60000 refuse") == ""
    large = "y".repeat(3 * 4096)
    publish(name, [large])
    expect send_briefly("pam", "") == "bye cannot-pay\n"
    expect send_briefly("quin", "") == "ok readers=1 short=0\n"
    messages: List<Text> = if name == "news" { ["0", large, "1"] } else { ["0", "1"] }
    for message in messages { expect send("ann", "next\n") == delivery(message) }
    expect send("ann", "next\n") == "none lost=0\n"
  })
}

test "a sender that can't pay by the time its offer has arrived loses it" {
  with_server(() => {
    subscribe("ann", "news 1 drop")
    expect send("pam", "subscribe sport 1 disconnect\noffer news 1 0 force\n") == "ok reader=2\n"
    publish("sport", ["0", "1"])
    expect last_words("pam", "x\n") == "bye cannot-pay\n"
    expect send("ann", "next\n") == "none lost=0\n"
  })
}

test "a sender that can't pay for its own forced message is still told that it went in" {
  with_server(() => {
    subscribe("pam", "news 1 disconnect")
    expect last_words("pam", offer_command("news", "x".repeat(4097), "60000 force"))
      == "ok readers=1 short=1\nbye cannot-pay\n"
  })
}
