// Granting allowances from the pool, and taking them back.
import tasks
import server/scenarios { close, wait }
import ../main { with_options, with_server, with_small_pool }
import ./client { delivery, last_words, publish, send, stats, subscribe }

with scenarios

test "allowances come from the pool, and go back when a connection ends" {
  with_server(() => {
    for id in 1..=4 {
      expect send("reader-{id}", "subscribe news 10 drop\n") == "ok reader={id}\n"
    }

    expect send("late", "subscribe news 1 drop\n") == "error pool-exhausted\n"
    close("reader-2")
    wait(1s)
    expect send("late", "subscribe news 10 drop\n") == "ok reader=5\n"
  })
}

test "a connection gets one allowance, of up to a quarter of the pool" {
  with_server(() => {
    expect send("ann", "subscribe news 11 drop\n") == "error allowance-too-large\n"
    expect send("ann", "subscribe news 10 drop\n") == "ok reader=1\n"
    expect send("ann", "subscribe news 1 drop\n") == "error already-subscribed\n"
  })
}

test "a quarter of the pool is rounded up" {
  with_options(["--pages", "5"], () => {
    expect send("ann", "subscribe t 3 drop\n") == "error allowance-too-large\n"
    expect send("ann", "subscribe t 2 drop\n") == "ok reader=1\n"
  })
}

test "the largest allowance may be set above the pool, which still limits it" {
  with_options(["--pages", "4", "--max-allowance", "10"], () => {
    expect send("ann", "subscribe t 11 drop\n") == "error allowance-too-large\n"
    expect send("ann", "subscribe t 5 drop\n") == "error pool-exhausted\n"
    expect send("ann", "subscribe t 4 drop\n") == "ok reader=1\n"
  })
}

test "asking for far too many pages is refused, and costs a reader nothing" {
  with_options([], () => {
    subscribe("ann", "e 4 drop")
    publish("e", ["x"])
    for pages in ["16777217", "1000000000000000000000000000000"] {
      expect send("ann", "resize {pages}\n") == "error allowance-too-large\n"
    }

    expect send("ann", "next\n") == delivery("x")
    expect send("bob", "resize 16777217\n") == "error not-subscribed\n"
    expect send("bob", "subscribe e 16777217 drop\n") == "error allowance-too-large\n"
    expect send("bob", "subscribe e 1 drop\n") == "ok reader=2\n"
    expect last_words("bob", "resize 0\n") == "bye bad-command\n"
  })
}

test "every excessive allowance that fits the line gets the same answers" {
  with_small_pool(() => {
    subscribe("ann", "e 1 drop")

    // The longest fills the line, and the others lie around the limits of the machine's integers.
    edges: List<Text> = ["9223372036854775807", "9223372036854775808", "18446744073709551617"]
    for pages in List.filled_by(239, zeros => "7" + "0".repeat(zeros)) + edges {
      expect send("ann", "resize {pages}\nsubscribe e {pages} drop\n")
        == "error allowance-too-large\nerror already-subscribed\n"
      expect send("bob", "resize {pages}\nsubscribe e {pages} drop\n")
        == "error not-subscribed\nerror allowance-too-large\n"
    }
  })
}

test "a reader that hangs up while it waits gives its allowance back" {
  with_server(() => {
    subscribe("ann", "news 5 drop")
    expect send("ann", "next 60000\n") == ""
    close("ann")
    expect stats() == "pool pages=40 page-size=4096 granted=0 used=0 readers=0\n"
  })
}

test "clients that ask at once can't be promised the same pages" {
  with_options(["--pages", "5", "--max-allowance", "2"], () => {
    replies = simulate(only: [], () => tasks.map_index(3, i => {
      send("reader-{i}", "subscribe news 2 drop\n")
    }))

    expect replies.sorted() == ["error pool-exhausted\n", "ok reader=1\n", "ok reader=2\n"]
  })
}
