// Offers: when they go in, wait or are refused.
import tasks
import server/scenarios { close, wait }
import ../main { with_full_reader, with_options, with_server }
import ./client {
  delivery, expect_after, offer, offer_command, publish, receive, send, send_briefly, stats,
  subscribe,
}

with scenarios

test "an offer goes in while its readers have room, and is then refused" {
  with_options([], () => {
    expect offer("pam", "a", "0", "0 refuse") == "ok readers=0 short=0\n"
    subscribe("ann", "a 2 disconnect")
    for text in ["1", "2"] {
      expect offer("pam", "a", text, "0 refuse") == "ok readers=1 short=0\n"
    }

    expect offer("pam", "a", "3", "0 refuse") == "error no-room short=1\n"
    expect send("ann", "next\n".repeat(3)) == delivery("1") + delivery("2") + "none lost=0\n"
  })
}

test "an offer doesn't count on sharing, and changes nothing when it's refused" {
  with_options([], () => {
    for name in ["ann", "bob"] { subscribe(name, "b 1 drop") }
    expect offer("pam", "b", "1", "0 refuse") == "ok readers=2 short=0\n"
    before = stats()
    expect before.count(" charge=1/2\n") == 2
    expect_after(200ms, "pam", offer_command("b", "2", "200 refuse"), "error no-room short=2\n")
    expect stats() == before
  })
}

test "a waiting reader gets an offered message at once" {
  with_server(() => {
    expect send("ann", "subscribe news 1 drop\nnext 60000\n") == "ok reader=1\n"
    expect offer("pam", "news", "1", "0 refuse") == "ok readers=1 short=0\n"
    expect send_briefly("ann", "") == delivery("1")
  })
}

test "a waiting offer takes no page, and goes to those who subscribed meanwhile" {
  with_options([], () => {
    subscribe("ann", "c 1 disconnect")
    publish("c", ["0"])
    expect offer("pam", "c", "x", "5000 refuse") == ""
    expect stats().contains(" used=1 ")
    subscribe("bob", "c 1 drop")
    expect send("ann", "next\n") == delivery("0")
    expect send_briefly("pam", "") == "ok readers=2 short=0\n"
    for name in ["ann", "bob"] { expect send(name, "next\n") == delivery("x") }
  })
}

test "a waiting offer holds up its own later commands, but no earlier reply and no publish" {
  with_full_reader(() => {
    commands = "publish other 1\nx\n" + offer_command("news", "1", "9000 refuse") + "next\n"
    expect send("pam", commands) == "ok readers=0\n"
    expect send_briefly("author", "publish news 1\n2\n") == "ok readers=1\n"
    expect send_briefly("quin", offer_command("other", "x", "9000 refuse")).starts_with("ok ")
    expect send("ann", "next\nnext\n") == delivery("2", lost: 1) + delivery("1")
    expect receive("pam") == "ok readers=1 short=0\nerror not-subscribed\n"
  })
}

test "an offer takes the room before the next command can" {
  with_full_reader(() => {
    expect offer("pam", "news", "1", "9000 refuse") == ""
    expect send("ann", "next\npublish news 1\n2\n") == delivery("0") + "ok readers=1\n"
    expect receive("pam") == "ok readers=1 short=0\n"
  })
}

test "an offer goes in when the reader that was short leaves, or loses its backlog" {
  with_full_reader(() => {
    expect offer("pam", "news", "1", "9000 refuse") == ""
    has_left = each(true, false)
    if has_left { close("ann") } else { publish("news", ["x".repeat(4097)]) }
    expect send_briefly("pam", "") == "ok readers={Int(not has_left)} short=0\n"
  })
}

test "a small offer can't pass a large one" {
  with_options([], () => {
    large = "p".repeat(4097)
    subscribe("ann", "d 2 drop")
    publish("d", ["0"])
    expect offer("pam", "d", large, "5000 refuse") == ""
    expect offer("quin", "d", "q", "5000 refuse") == ""
    expect offer("third", "d", "t", "0 refuse") == "error no-room short=0\n"
    expect send("ann", "next\n") == delivery("0")
    expect send_briefly("pam", "") == "ok readers=1 short=0\n"
    expect send_briefly("quin", "") == ""
    expect send("ann", "next\n") == delivery(large)
    expect send_briefly("quin", "") == "ok readers=1 short=0\n"
    expect send("ann", "next\n") == delivery("q")
  })
}

test "a forced message passes a waiting offer, which then waits for the room that it took" {
  with_options([], () => {
    large = "p".repeat(4097)
    subscribe("ann", "t 2 drop")
    publish("t", ["0"])
    expect offer("pam", "t", large, "60000 refuse") == ""
    expect send_briefly("quin", offer_command("t", "b", "0 force")) == "ok readers=1 short=0\n"
    expect send("ann", "next\n") == delivery("0")
    expect receive("pam") == ""
    expect send("ann", "next\n") == delivery("b")
    expect send_briefly("pam", "") == "ok readers=1 short=0\n"
    expect send("ann", "next\n") == delivery(large)
  })
}

test "an offer goes in when the one ahead of it runs out of time" {
  with_server(() => {
    subscribe("ann", "news 2 drop")
    publish("news", ["0"])
    expect offer("pam", "news", "x".repeat(4097), "1500 refuse") == ""
    expect offer("quin", "news", "1", "60000 refuse") == "ok readers=1 short=0\n"
    expect receive("pam") == "error no-room short=1\n"
  })
}

test "an offer is refused at once if a reader can't make room" {
  with_options([], () => {
    subscribe("ann", "e 1 drop")
    publish("e", ["0"])
    refusal = "error no-room short=1\n"
    expect send_briefly("pam", offer_command("e", "x".repeat(65_536), "60000 refuse")) == refusal
    expect send_briefly("ann", offer_command("e", "x", "60000 refuse")) == refusal
    expect send("ann", "next\n") == delivery("0")
  })
}

test "an offer is refused as soon as a reader can't make room, wherever it is in the queue" {
  with_server(() => {
    subscribe("ann", "news 2 drop")
    publish("news", ["0", "1"])
    subscribe("quin", "news 2 drop")
    expect offer("pam", "news", "2", "9000 refuse") == ""
    expect offer("quin", "news", "x".repeat(4097), "9000 refuse") == ""
    if each(true, false) { subscribe("bob", "news 1 drop") } else { publish("news", ["3"]) }
    expect send_briefly("quin", "") == "error no-room short=2\n"
    expect receive("pam") == ""
  })
}

test "a forced message makes a reader lag, and then only a refuse offer waits for it" {
  with_options([], () => {
    subscribe("ann", "f 1 drop")
    publish("f", ["0"])
    expect_after(300ms, "pam", offer_command("f", "1", "300 force"), "ok readers=1 short=1\n")
    expect stats().ends_with(" backlog=1 charge=1 lagging\n")
    expect send_briefly("pam", offer_command("f", "2", "60000 force")) == "ok readers=1 short=1\n"
    expect_after(200ms, "pam", offer_command("f", "3", "200 refuse"), "error no-room short=1\n")
    expect send("ann", "next\n") == delivery("2", lost: 2)
    expect stats().ends_with(" backlog=0 charge=0\n")
  })
}

test "a force offer waits for the others, but not for a reader that can't make room" {
  with_full_reader(() => {
    subscribe("bob", "news 2 drop")
    publish("news", ["1"])
    large = "x".repeat(4097)
    expect offer("pam", "news", large, "9000 force") == ""
    expect send("bob", "next\nnext\n") == delivery("1") + delivery(large)
    expect receive("pam") == "ok readers=2 short=1\n"
    expect stats().contains(" allowance=1 backlog=0 charge=0 lagging\n")
    expect send("ann", "next\n") == "none lost=3\n"
    expect not stats().contains("lagging")
  })
}

test "a waiting reader gets the first of two messages that are forced at once, and can pay" {
  with_server(() => {
    expect send("ann", "subscribe news 1 disconnect\nnext 60000\n") == "ok reader=1\n"
    simulate(only: [], () => {
      _ = tasks.map_index(2, i => offer("author-{i}", "news", "{i}", "0 force"))
    })

    seen = receive("ann") + send("ann", "next\n")
    expect seen.lines().sorted() == ["0", "1", "message 1 lost=0", "message 1 lost=0"]
  })
}

test "a forced message that waited for a reader's next goes in as soon as that's answered" {
  with_full_reader(() => {
    expect offer("pam", "news", "1", "9000 refuse") == ""
    expect offer("quin", "news", "x".repeat(4097), "9000 force") == ""
    wait(100ms)  // The senders have just checked for a shutdown, which mustn't be what wakes them.
    asks_twice = each(true, false)
    expect send("ann", if asks_twice { "next\nnext\n" } else { "next\n" })
      == delivery("0") + if asks_twice { delivery("1") } else { "" }
    expect send_briefly("quin", "") == "ok readers=1 short=1\n"
    expect send("ann", "next\n") == "none lost={if asks_twice { 1 } else { 2 }}\n"
  })
}

test "an offer's time starts when it has been read whole, and waiting isn't idleness" {
  with_full_reader(() => {
    expect send("pam", "offer news 2 60000 refuse\nx") == ""
    wait(50s)
    expect_after(60s, "pam", "y\n", "error no-room short=1\n")
    wait(55s)
    expect send("pam", "next\n") == "error not-subscribed\n"
  })
}

test "an offer's time runs out even if its sender isn't taking its earlier replies" {
  with_server(() => {
    subscribe("bob", "sport 1 drop")
    publish("sport", ["0"])
    requests = "next 60000\n".repeat(2) + offer_command("sport", "1", "3000 force")
    expect send("ann", "subscribe news 10 drop\nnext 60000\n{requests}") == "ok reader=2\n"
    publish("news", List.filled(3, "x".repeat(25_000)))
    wait(4s)
    expect send("bob", "next\n") == delivery("1", lost: 1)
    expect receive("ann").ends_with("x\nok readers=1 short=1\n")
  })
}

test "an offer outlasts its sender's close" {
  with_full_reader(() => {
    expect offer("pam", "news", "1", "9000 refuse") == ""
    close("pam")
    wait(2s)
    expect send("ann", "next\n".repeat(3)) == delivery("0") + delivery("1") + "none lost=0\n"
  })
}

test "a reader that closed its side during an offer has left once it waits in next" {
  with_full_reader(() => {
    subscribe("pam", "sport 1 drop")
    expect send("pam", offer_command("news", "1", "2000 refuse") + "next 60000\n") == ""
    close("pam")
    wait(2s)
    expect stats().contains(" readers=1\n")
  })
}

test "offers that are made at once each go in once, whatever the readers do" {
  with_server(() => {
    subscribe("ann", "news 1 disconnect")
    subscribe("bob", "news 3 disconnect")
    subscribe("gone", "news 1 drop")
    seen = simulate(only: [], () => tasks.map_index(6, i => match i {
      0..=2 => {
        command = offer_command("news", "{i}", if i == 0 { "9000 force" } else { "9000 refuse" })
        send("author-{i}", command, 10s)
      }
      3 => List.filled_by(3, _ => send("ann", "next 9000\n", 10s)).join("")
      4 => stats()
      else => {
        close("gone")
        ""
      }
    }))

    expect seen[..3].all(reply => reply.starts_with("ok ") and reply.ends_with(" short=0\n"))
    expect seen[3].lines().filter(line => line != "message 1 lost=0").sorted() == ["0", "1", "2"]
    expect send("bob", "next\n".repeat(4)) == seen[3] + "none lost=0\n"
  })
}
