// Tests offers to a busy topic. Work takes no time in a scene, so the broker here has a reader of
// its own that has always asked, and whose every `next` takes five seconds to be answered.
import server/scenarios { wait }
import ./broker { Broker }
import ./hub { SharedBroker }
import ./scenes/client { connect_and_send, delivery, send_briefly }

with scenarios

fn busy_broker() -> u8 {
  with Hub = SharedBroker(Broker(40, 10)) {
    id = Hub.subscribe("news", :this_machine, 1, :drop) catch _ {
      panic("nobody has any pages yet")
    }

    _ = Hub.publish("news", ['0'])
    _ = listener.serve(
      "127.0.0.1",
      8090,
      options(16),
      _ => {},
      connection => handle_connection(edit connection),
      endings.send_goodbye,
      () => loop {
        Hub.ask(id)
        if tasks.sleep(5s) is not :woke { break }
        _ = Hub.next("news", id)
      },
    )
  }

  0
}

// All that an offer can wait behind, apart from the slow reader itself.
table Obstacle   | command: Str {
  publish        | "publish news 1\nx\n"
  forced_message | "offer news 1 0 force\nx\n"
  waiting_offer  | "offer news 1 60000 refuse\nx\n"
}

// Runs `scenario` behind each run of up to two obstacles, and checks that they go in, along with
// `own_count` more of the scenario's, and that nothing else does.
fn behind_each_obstacle(own_count: Int, scenario: fn()) {
  obstacles = List.filled_by(each(0..=2), _ => each(Obstacle.all))
  scenarios.run(busy_broker, () => {
    expect send_briefly("witness", "subscribe news 10 drop\n") == "ok reader=2\n"
    for i, obstacle in obstacles { expect send_briefly("other-{i}", obstacle.command) == "" }
    scenario()
    wait(30s)
    count = obstacles.size + own_count
    expect send_briefly("witness", "next\n".repeat(count + 1))
      == delivery("x").repeat(count) + "none lost=0\n"
  })
}

test "whatever an offer is waiting behind, a reset withdraws it" {
  own_count = each(0, 1)
  terms = each("60000 refuse", "60000 force", "0 force")
  behind_each_obstacle(own_count, () => {
    sender =
      connect_and_send(Obstacle.publish.command.repeat(own_count) + "offer news 4 {terms}\nGONE\n")
    wait(200ms)
    net.reset(sender)
  })
}

test "whatever a refuse offer is waiting behind, it's refused when its time is up" {
  ms = each(0, 100, 1000)

  // A later command that has to wait mustn't keep the reply back.
  own_count = each(0, 1)
  behind_each_obstacle(own_count, () => {
    commands = "offer news 4 {ms} refuse\nGONE\n" + Obstacle.publish.command.repeat(own_count)
    started = Clock.monotonic()
    sender = connect_and_send(commands)
    expect sender.next()?.utf8_lossy() == "error no-room short=1\n"
    expect ms <= (Clock.monotonic() - started).ms() < ms + 50
    wait(30s)
  })
}

test "whatever an offer is waiting behind, a reset ends its connection within half a second" {
  terms = each("60000 refuse", "0 force")
  behind_each_obstacle(0, () => {
    sender = connect_and_send("subscribe sport 1 drop\noffer news 4 {terms}\nGONE\n")
    wait(each(10ms, 200ms))
    net.reset(sender)
    wait(450ms)
    expect send_briefly("monitor", "stats\n").contains(" readers=2\n")
  })
}
