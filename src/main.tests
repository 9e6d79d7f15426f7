// These tests run the real main on a simulated network and clock, so a wait takes no time and a
// race can be repeated.
import tasks
import server/scenarios { checkpoint, close, send_sigterm, wait, write_bytes }

with scenarios

// Runs `scenario` against a server with a pool of 40 pages, so an allowance can be up to 10.
fn with_server(scenario: fn()) { with_options(["--pages", "40"], scenario) }

fn with_options(options: [Str], scenario: fn()) {
  var settings: List<Str> = ["--listen", "127.0.0.1:8090"]
  settings.extend(options)
  scenarios.run(main, settings: settings, scenario)
}

// Sends text on the named connection, which stays open, and returns what arrives within a second.
fn send(connection: Str, text: Str) -> Text {
  write_bytes(connection, text, 1s).bytes().utf8_lossy()
}

fn receive(connection: Str) -> Text { send(connection, "") }

// Sends text, and returns what arrives before the server closes the connection, which it has to.
fn last_words(connection: Str, text: Str) -> Text {
  reply = write_bytes(connection, text, 1s)
  expect reply.is_closed()
  reply.bytes().utf8_lossy()
}

test "allowances come from the pool, and go back when a connection ends" {
  with_server(() => {
    for id in 1..=4 {
      expect send("reader-{id}", "subscribe 10\n") == "ok reader={id}\n"
    }

    expect send("late", "subscribe 1\n") == "error pool-exhausted\n"
    close("reader-2")
    wait(1s)
    expect send("late", "subscribe 10\n") == "ok reader=5\n"
  })
}

test "a connection gets one allowance, of up to a quarter of the pool" {
  with_server(() => {
    expect send("ann", "subscribe 11\n") == "error allowance-too-large\n"
    expect send("ann", "subscribe 10\n") == "ok reader=1\n"
    expect send("ann", "subscribe 1\n") == "error already-subscribed\n"
  })
}

test "clients that ask at once can't be promised the same pages" {
  with_options(["--pages", "5", "--max-allowance", "2"], () => {
    replies =
      simulate(only: [], () => tasks.map_index(3, i => { send("reader-{i}", "subscribe 2\n") }))
    expect replies.sorted() == ["error pool-exhausted\n", "ok reader=1\n", "ok reader=2\n"]
  })
}

test "a line that isn't a command closes the connection" {
  with_server(() => {
    expect last_words("ann", "eat pears\nsubscribe 1\n") == "bye bad-command\n"
    expect last_words("bob", "x".repeat(300) + "\n") == "bye too-long\n"
  })
}

test "a client beyond the limit is turned away" {
  with_options(["--pages", "4", "--max-clients", "1"], () => {
    expect send("ann", "subscribe 1\n") == "ok reader=1\n"
    expect last_words("bob", "subscribe 1\n") == "bye server-full\n"
  })
}

test "only a reader may stay silent" {
  with_server(() => {
    expect send("reader", "subscribe 1\n") == "ok reader=1\n"
    expect send("other", "subscribe 11\n") == "error allowance-too-large\n"
    wait(5m)
    expect receive("other") == "bye idle\n"
    expect send("reader", "subscribe 1\n") == "error already-subscribed\n"
  })
}

test "a shutdown doesn't wait for an idle reader" {
  with_server(() => {
    expect send("ann", "subscribe 1\n") == "ok reader=1\n"
    since = checkpoint()
    send_sigterm()
    expect since.exit_codes() == [0]
    expect checkpoint().at - since.at < 1000
    expect receive("ann") == "bye shutting-down\n"
  })
}
