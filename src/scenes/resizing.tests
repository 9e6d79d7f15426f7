// Changing an allowance, and what that does to waiting offers.
import tasks
import server/scenarios { close }
import ../main { with_full_reader, with_options, with_server, with_small_pool }
import ./client {
  delivery, last_words, offer, publish, receive, send, send_briefly, stats, subscribe,
}

with scenarios

fn expect_resize(connection: Str, pages: Int) {
  expect send(connection, "resize {pages}\n") == "ok allowance={pages}\n"
}

fn expect_refusal(connection: Str, pages: Int, code: Str) {
  before = stats()
  expect send(connection, "resize {pages}\n") == "error {code}\n"
  expect stats() == before
}

test "only a reader can resize" {
  with_small_pool(() => {
    expect_refusal("ann", 1, "not-subscribed")
    subscribe("ann", "g 1 drop")
  })
}

test "a reader can change its allowance, or ask for the one that it has" {
  with_small_pool(() => {
    expect send("ann", "subscribe a 2 drop\n") == "ok reader=1\n"
    for _ in 0..2 { expect_resize("ann", 5) }
    expect stats() == """
      pool pages=8 page-size=4096 granted=5 used=0 readers=1
      reader 1 topic=a policy=drop allowance=5 backlog=0 charge=0

      """

    expect_resize("ann", 1)
    expect stats().contains(" granted=1 ")
  })
}

test "a reader keeps its backlog as it grows, and has room for more" {
  with_small_pool(() => {
    subscribe("ann", "b 2 disconnect")
    publish("b", ["1", "2"])
    expect_resize("ann", 4)
    publish("b", ["3", "4"])
    expect stats().ends_with(" policy=disconnect allowance=4 backlog=4 charge=4\n")
    for text in ["1", "2", "3", "4"] { expect send("ann", "next\n") == delivery(text) }
  })
}

test "only the extra pages have to be available, and a refusal changes nothing" {
  with_small_pool(() => {
    subscribe("ann", "c 5 drop")
    subscribe("bob", "d 2 drop")
    expect_refusal("ann", 7, "allowance-too-large")
    expect_resize("ann", 6)
    expect_refusal("bob", 3, "pool-exhausted")
    expect stats().contains(" granted=8 ")
    expect_resize("bob", 2)
  })
}

test "pages that are handed back can be granted at once" {
  with_small_pool(() => {
    subscribe("ann", "e 6 drop")
    expect send("bob", "subscribe e 4 drop\n") == "error pool-exhausted\n"
    expect_resize("ann", 4)
    subscribe("bob", "e 4 drop")
    expect_refusal("ann", 5, "pool-exhausted")
    close("ann")
    expect stats().contains(" granted=4 ")
  })
}

test "a larger allowance doesn't bring back what was lost" {
  with_small_pool(() => {
    subscribe("ann", "f 1 drop")
    publish("f", ["1", "2", "3"])
    expect_resize("ann", 3)
    publish("f", ["4"])
    expect send("ann", "next\n".repeat(3))
      == delivery("3", lost: 2) + delivery("4") + "none lost=0\n"
  })
}

test "a resize is answered after a next that's waiting" {
  with_small_pool(() => {
    expect send("ann", "subscribe news 1 drop\nnext 60000\nresize 2\n") == "ok reader=1\n"
    expect stats().contains(" granted=1 ")
    publish("news", ["a"])
    expect receive("ann") == delivery("a") + "ok allowance=2\n"
  })
}

test "a reader can't shrink below its backlog, however its messages went in" {
  with_small_pool(() => {
    subscribe("ann", "news 3 {each("drop", "disconnect")}")
    subscribe("bob", "news 1 drop")
    command = each("publish news 1", "offer news 1 0 force")
    for text in ["1", "2", "3"] { expect send("pam", "{command}\n{text}\n").starts_with("ok ") }
    for pages in [1, 2] { expect_refusal("ann", pages, "backlog-too-large") }
    expect send("ann", "next\n".repeat(3)) == delivery("1") + delivery("2") + delivery("3")
  })
}

test "a reader that relies on sharing can keep its allowance or grow, but can't shrink" {
  with_options([], () => {
    subscribe("rich", "b 4 drop")
    subscribe("poor", "b 2 disconnect")
    publish("b", ["1", "2", "3", "4"])
    for pages in [1, 3] { expect_refusal("rich", pages, "backlog-too-large") }
    expect_refusal("poor", 1, "backlog-too-large")
    for pages in [2, 3] { expect_resize("poor", pages) }
    expect_refusal("poor", 2, "backlog-too-large")
    expect stats().count(" backlog=4 charge=2\n") == 2

    expect send("rich", "next\n") == delivery("1")
    expect_resize("rich", 3)
    expect stats().ends_with(" policy=disconnect allowance=3 backlog=4 charge=5/2\n")
  })
}

test "a reader can't shrink below a backlog that went in with short=0, until it has read enough" {
  with_small_pool(() => {
    subscribe("ann", "news 4 {each("drop", "disconnect")}")
    subscribe("bob", "news 3 drop")
    terms = each("0 refuse", "0 force")
    for text in ["1", "2", "3"] {
      expect offer("pam", "news", text, terms) == "ok readers=2 short=0\n"
    }

    // Two pages would cover its share, but only until the other reader had read.
    for pages in [1, 2] { expect_refusal("ann", pages, "backlog-too-large") }
    expect_resize("ann", 3)
    close("bob")
    expect send("ann", "next\nresize 2\nnext\nnext\n")
      == delivery("1") + "ok allowance=2\n" + delivery("2") + delivery("3")
  })
}

test "a waiting offer goes in as soon as its reader has grown" {
  with_full_reader(() => {
    expect offer("pam", "news", "1", each("9000 refuse", "9000 force")) == ""
    expect send("ann", "resize 2\nnext\nnext\n")
      == "ok allowance=2\n" + delivery("0") + delivery("1")
    expect receive("pam") == "ok readers=1 short=0\n"
  })
}

test "a waiting offer is settled as soon as its reader has shrunk too far to make room" {
  with_server(() => {
    subscribe("ann", "news 2 drop")
    publish("news", ["0"])
    fallback = each("refuse", "force")
    expect offer("pam", "news", "x".repeat(4097), "9000 {fallback}") == ""
    expect send_briefly("ann", "resize 1\n") == "ok allowance=1\n"
    expect send_briefly("pam", "")
      == if fallback == "refuse" { "error no-room short=1\n" } else { "ok readers=1 short=1\n" }
  })
}

test "a resize may end an offer's wait, and the reader is only harmed if the message is forced" {
  with_options([], () => {
    subscribe("ann", "t 3 disconnect")
    publish("t", ["1"])
    fallback = each("force", "refuse")
    expect offer("pam", "t", "x".repeat(12_288), "60000 {fallback}") == ""
    if fallback == "force" {
      expect last_words("ann", "resize 2\n") == "ok allowance=2\nbye cannot-pay\n"
      expect receive("pam") == "ok readers=1 short=1\n"
    } else {
      expect_resize("ann", 2)
      expect receive("pam") == "error no-room short=1\n"
      expect send("ann", "next\n") == delivery("1")
    }
  })
}

test "a resize doesn't end a reader's lagging" {
  with_full_reader(() => {
    expect offer("pam", "news", "1", "0 force") == "ok readers=1 short=1\n"
    expect_resize("ann", 5)
    expect stats().ends_with(" allowance=5 backlog=1 charge=1 lagging\n")
  })
}

test "clients that resize and subscribe at once can't be promised the same pages" {
  with_small_pool(() => {
    for i in 0..2 { subscribe("reader-{i}", "news 3 drop") }
    replies = simulate(only: [], () => tasks.map_index(3, i => {
      send("reader-{i}", if i < 2 { "resize 5\n" } else { "subscribe news 2 drop\n" })
    }))

    expect replies.count(reply => reply == "error pool-exhausted\n") == 2
    expect stats().contains(" granted=8 ")
  })
}

test "of a shrink and an offer that race for the same room, just one gets it" {
  with_small_pool(() => {
    subscribe("ann", "news 2 disconnect")
    expect offer("pam", "news", "1", "0 refuse") == "ok readers=1 short=0\n"
    replies = simulate(only: [], () => tasks.map_index(2, i => {
      if i == 0 { send("ann", "resize 1\n") } else { offer("pam", "news", "2", "0 refuse") }
    }))

    has_shrunk = replies[0] == "ok allowance=1\n"
    expect replies.join("")
      == if has_shrunk {
        "ok allowance=1\nerror no-room short=1\n"
      } else {
        "error backlog-too-large\nok readers=1 short=0\n"
      }

    expect send("ann", "next\nnext\n")
      == delivery("1") + if has_shrunk { "none lost=0\n" } else { delivery("2") }
  })
}
