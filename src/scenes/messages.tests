// Publishing messages and reading them, with or without waiting.
import tasks
import server/scenarios { close, wait }
import ../main { with_server }
import ./client { delivery, publish, receive, send, subscribe }

with scenarios

test "each of a topic's readers gets its messages in order, and nobody else does" {
  with_server(() => {
    expect send("author", "publish news 5\nearly\n") == "ok readers=0\n"
    subscribe("ann", "news 2 drop")
    subscribe("bob", "news 2 disconnect")
    subscribe("cat", "sport 2 drop")
    expect send("author", "publish news 3\na\nb\npublish news 0\r\n\r\n")
      == "ok readers=2\n".repeat(2)
    for name in ["ann", "bob"] {
      expect send(name, "next\nnext\nnext\n") == delivery("a\nb") + delivery("") + "none lost=0\n"
    }

    expect send("cat", "next\n") == "none lost=0\n"
    expect send("author", "next\n") == "error not-subscribed\n"
  })
}

test "readers agree on the order of messages that were published at once" {
  with_server(() => {
    subscribe("ann", "news 3 drop")
    subscribe("bob", "news 3 drop")
    _ = simulate(
      only: [],
      () => tasks.map_index(3, i => send("author-{i}", "publish news 1\n{i}\n")),
    )
    seen = send("ann", "next\n".repeat(3))
    expect seen.lines().filter(line => line.size == 1).sorted() == ["0", "1", "2"]
    expect send("bob", "next\n".repeat(3)) == seen
  })
}

test "a wait ends when its time is up" {
  with_server(() => {
    subscribe("ann", "news 1 drop")
    expect send("ann", "next 2500\n") == ""
    expect receive("ann") == ""
    expect receive("ann") == "none lost=0\n"
  })
}

test "a waiting reader gets the next message at once, after its earlier replies" {
  with_server(() => {
    expect send("ann", "subscribe news 1 drop\nnext 60000\n") == "ok reader=1\n"
    wait(30s)
    publish("news", ["a"])
    expect send("ann", "", 10ms) == delivery("a")
  })
}

test "a waiting reader gets the first of two messages that are published at once, and can pay" {
  with_server(() => {
    expect send("ann", "subscribe news 1 disconnect\nnext 60000\n") == "ok reader=1\n"
    simulate(only: [], () => {
      _ = tasks.map_index(2, i => send("author-{i}", "publish news 1\n{i}\n"))
    })

    seen = receive("ann") + send("ann", "next\n")
    expect seen.lines().sorted() == ["0", "1", "message 1 lost=0", "message 1 lost=0"]
  })
}

test "publishers don't go on waiting for a reader that has hung up" {
  with_server(() => {
    expect send("ann", "subscribe news 1 drop\nnext 60000\n") == "ok reader=1\n"
    simulate(only: [], () => {
      _ = tasks.map_index(4, i => if i == 0 {
        close("ann")
      } else {
        expect send("author-{i}", "publish news 1\n{i}\n").starts_with("ok readers=")
      })
    })
  })
}
