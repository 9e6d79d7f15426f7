// A shutdown, whatever the clients are doing.
import server/scenarios
import ../main { with_options, with_server }
import ./client { block_reader, offer, publish, receive, send, shut_down, subscribe }

with scenarios

test "a shutdown doesn't wait for an idle reader" {
  with_server(() => {
    expect send("ann", "subscribe news 1 drop\n") == "ok reader=1\n"
    expect shut_down() < 1s
    expect receive("ann") == "bye shutting-down\n"
  })
}

test "a shutdown doesn't wait for a waiting reader" {
  with_server(() => {
    subscribe("ann", "news 1 drop")
    expect send("ann", "next 60000\n") == ""
    expect shut_down() < 1s
    expect receive("ann") == "bye shutting-down\n"
  })
}

test "a shutdown ends a reader that isn't taking its replies" {
  with_server(() => {
    block_reader("drop")
    expect shut_down() <= 4s
  })
}

test "a shutdown withdraws an offer, although it dismisses the reader that was short" {
  with_options([], () => {
    subscribe("ann", "h 1 drop")
    publish("h", ["0"])
    expect offer("pam", "h", "x", each("60000 force", "60000 refuse", "1100 force")) == ""
    expect shut_down() < 1s
    expect receive("pam") == "bye shutting-down\n"
  })
}
