// Input that isn't a command or a whole message.
import server/scenarios { close }
import ../main { with_options, with_server, with_small_pool }
import ./client { delivery, last_words, send, subscribe }

with scenarios

test "a line that isn't a command closes the connection" {
  with_server(() => {
    expect last_words("ann", "eat pears\nsubscribe news 1 drop\n") == "bye bad-command\n"
    expect last_words("bob", "x".repeat(300) + "\n") == "bye too-long\n"
  })
}

test "a line may have extra spaces and zeros, but its case matters and it can't exceed 256 bytes" {
  with_options([], () => {
    expect send("ann", "  subscribe   News  002  drop  \r\n") == "ok reader=1\n"
    expect send("author", "publish news 1\na\n") == "ok readers=0\n"
    expect send("author", "publish News 1\nb\n") == "ok readers=1\n"
    expect send("ann", "next\n") == delivery("b")
    expect send("ann", "next".pad_end(256) + "\n") == "none lost=0\n"
    expect last_words("ann", "next".pad_end(257) + "\n") == "bye too-long\n"
    expect last_words("bob", "STATS\n") == "bye bad-command\n"
  })
}

test "a message that's too large, cut short or longer than it said isn't published" {
  with_server(() => {
    subscribe("ann", "news 10 drop")
    expect last_words("large", "publish news 65537\n") == "bye too-long\n"
    expect last_words("long", "publish news 2\nabc\n") == "bye too-long\n"
    expect send("short", "publish news 4\nab") == ""
    close("short")
    expect send("ann", "next\n") == "none lost=0\n"
  })
}

test "a bad offer closes the connection" {
  with_options([], () => {
    for i, line in ["offer h 1 60001 refuse\n", "offer h 1 0\n", "offer h 1 0 drop\n"] {
      expect last_words("bad-{i}", line) == "bye bad-command\n"
    }

    expect last_words("large", "offer h 65537 0 refuse\n") == "bye too-long\n"
    expect last_words("long", "offer h 2 0 refuse\nabc\n") == "bye too-long\n"
  })
}

test "a bad resize closes the connection" {
  with_small_pool(() => {
    subscribe("ann", "g 1 drop")
    for i, line in ["resize", "resize 0", "resize -1", "resize two", "resize 2 drop"] {
      subscribe("bad-{i}", "g 1 drop")
      expect last_words("bad-{i}", "{line}\n") == "bye bad-command\n"
    }
  })
}
