// What readers are charged for their backlogs, and who loses messages.
import tasks
import server/scenarios { close, wait }
import ../main { with_options, with_server }
import ./client { delivery, last_words, publish, send, stats, subscribe }

with scenarios

test "the charges add up to the pages in use, and rise as readers finish" {
  with_server(() => {
    subscribe("ann", "news 1 drop")
    subscribe("bob", "news 2 disconnect")
    subscribe("cat", "news 3 drop")
    subscribe("dan", "sport 4 drop")
    publish("news", ["a", "b"])
    publish("sport", ["x".repeat(4097)])
    _ = send("ann", "next\n")
    expect stats() == """
      pool pages=40 page-size=4096 granted=10 used=4 readers=4
      reader 1 topic=news policy=drop allowance=1 backlog=1 charge=1/3
      reader 2 topic=news policy=disconnect allowance=2 backlog=2 charge=5/6
      reader 3 topic=news policy=drop allowance=3 backlog=2 charge=5/6
      reader 4 topic=sport policy=drop allowance=4 backlog=2 charge=2

      """

    for name in ["ann", "bob", "dan"] { close(name) }
    wait(1s)
    _ = send("cat", "next\n")
    expect stats() == """
      pool pages=40 page-size=4096 granted=3 used=1 readers=1
      reader 3 topic=news policy=drop allowance=3 backlog=1 charge=1

      """
  })
}

test "a reader that drops is told how many messages it lost" {
  with_server(() => {
    subscribe("ann", "news 2 drop")
    publish("news", ["a", "b", "c", "d", "e"])
    expect send("ann", "next\nnext\n") == delivery("d", lost: 3) + delivery("e")
  })
}

test "a reader that could pay alone keeps its backlog when those who shared it go" {
  with_server(() => {
    subscribe("rich", "news 3 disconnect")
    subscribe("poor", "news 1 disconnect")
    subscribe("gone", "news 1 drop")
    publish("news", ["a", "b", "c"])
    close("gone")
    wait(1s)
    expect last_words("poor", "next\n") == "bye cannot-pay\n"
    for text in ["a", "b", "c"] { expect send("rich", "next\n") == delivery(text) }
  })
}

test "whatever order clients act in, a reader that could pay alone gets everything" {
  with_server(() => {
    subscribe("rich", "news 4 disconnect")
    subscribe("poor", "news 1 disconnect")
    subscribe("lossy", "news 1 drop")
    subscribe("gone", "news 2 drop")
    publish("news", ["a", "b", "c"])
    simulate(only: [], () => {
      _ = tasks.map_index(4, i => match i {
        0 => publish("news", ["d"])
        1 => { _ = send("lossy", "next\nnext\n") }
        2 => { _ = send("poor", "next\n") }
        else => close("gone")
      })
    })

    seen = send("rich", "next\n".repeat(4))
    expect seen == ["a", "b", "c", "d"].map(text => delivery(text)).join("")
  })
}

test "a full pool still takes a message" {
  with_options(["--pages", "2", "--max-allowance", "1"], () => {
    subscribe("ann", "news 1 drop")
    subscribe("bob", "sport 1 drop")
    publish("sport", ["goal"])
    publish("news", ["a", "x".repeat(65_536), "b"])
    expect send("ann", "next\n") == delivery("b", lost: 2)
    expect send("bob", "next\n") == delivery("goal")
  })
}

test "a reader whose socket is blocked holds up nobody, and no more pages than it pays for" {
  with_server(() => {
    subscribe("stuck", "news 10 drop")
    subscribe("ann", "news 10 disconnect")
    expect send("stuck", "next 60000\n".repeat(20)) == ""
    for letter in "abcdefgh".chars {
      message = "{letter}".repeat(40_000)
      publish("news", [message])
      expect send("ann", "next\n") == delivery(message)
    }

    expect stats().contains(" used=10 ")
  })
}
