// Compares the broker with the model in model.tests.
import random
import ./model { Body, Model, Name, expect_agreement, max_allowance, numbered_message }
import ./model_steps {
  SmallAllowance, compare_next, compare_resize, compare_subscribe, leave_both, refusal_of_resize,
}

const small_pool = 12
const large_pool = 60  // That's enough readers for their shares to be rounded.

// A step names a reader by its position among all that ever subscribed, counted from the newest.
type Step =
  | subscribe(Name, SmallAllowance, Policy)
  | publish(Name, Body)
  | admit(Name, Body)
  | resize(u8, SmallAllowance)
  | next(u8)
  | leave(u8)

fn take_step(edit broker: Broker, edit model: Model, step: Step) {
  match step {
    :subscribe(name, allowance, policy) => {
      compare_subscribe(edit model, name, allowance, policy, () => {
        broker.subscribe(name.name, :this_machine, allowance, policy)
      })
    }
    :publish(name, body) => {
      sent = numbered_message(body, model.sent.size)
      expect broker.publish(name.name, sent.bytes) == model.publish(name, sent)
    }
    :admit(name, body) => {
      sent = numbered_message(body, model.sent.size)
      expect broker.admit(name.name, sent.bytes) == model.admit(name, sent)
    }
    :resize(from_newest, allowance) => {
      at = model.position(from_newest) else return
      compare_resize(edit model, at, allowance, (name, id) => broker.resize(name, id, allowance))
    }
    :next(from_newest) => {
      at = model.position(from_newest) else return
      compare_next(edit model, at, (name, id) => broker.next(name, id))
    }
    :leave(from_newest) => {
      at = model.position(from_newest) else return
      leave_both(edit model, at, (name, id) => broker.leave(name, id))
    }
  }
}

fn compare_with_model(pool: Pages, steps: [Step]) {
  var broker = Broker(pool, max_allowance), model = Model { pool }
  for step in steps {
    take_step(edit broker, edit model, step)
    expect_agreement(broker.report(), model)
  }
}

test "the broker agrees with a plain model" (steps: List<Step>) {
  compare_with_model(small_pool, steps)
}

// Generated steps seldom fill the pool, so these are weighted toward many readers who fall behind.
fn crowded_step(edit rng: random.Rng) -> Step {
  name: Name = if rng.below(8) == 0 { :sport } else { :news }
  match rng.below(25) {
    0..=3 => :subscribe(name, 1 + rng.below(3), Policy.all[rng.below(2)])
    4..=7 => :publish(name, :short)
    8..=10 => :publish(name, Body.all[rng.below(Body.all.size)])
    11..=17 => :next(u8(rng.below(8)))
    18..=19 => :leave(u8(rng.below(40)))
    20..=22 => :resize(u8(rng.below(8)), 1 + rng.below(max_allowance + 1))
    else => :admit(name, Body.all[rng.below(Body.all.size)])
  }
}

test "the broker agrees with the model through long, crowded runs" {
  var rng = random.new(u64(each(0..100)))
  compare_with_model(small_pool, List.filled_by(300, _ => crowded_step(edit rng)))
}

// Readers arrive in two groups of the same size, so many shares come to exactly an allowance.
test "the broker agrees with the model when shares are rounded" {
  group = each(17, 19, 23, 27)
  late_messages = each(2, 3, 6)
  var rng = random.new(u64(group * late_messages)), steps = List<Step>()
  for message_count in [group - late_messages / 2, late_messages] {
    for _ in 0..group { steps.push(:subscribe(:news, 1, Policy.all[rng.below(2)])) }
    for _ in 0..message_count { steps.push(:publish(:news, :short)) }
  }

  for _ in 0..60 { steps.push(crowded_step(edit rng)) }
  compare_with_model(large_pool, steps)
}

test "another machine gets half of the pool, however many connections it opens" {
  var broker = Broker(12, 4)
  first = broker.subscribe("news", :remote(1), 4, :drop)
  _ = broker.subscribe("sport", :remote(1), 2, :drop)
  expect broker.subscribe("weather", :remote(1), 1, :drop) fails :address_over_quota
  _ = broker.subscribe("news", :remote(2), 4, :drop)

  broker.leave("news", first)
  _ = broker.subscribe("weather", :remote(1), 4, :drop)
  expect broker.report().granted_pages == 10
}

test "another machine can always have the largest allowance" {
  var broker = Broker(12, 9)
  expect broker.subscribe("news", :remote(1), 9, :drop) == 1
  expect broker.subscribe("news", :remote(1), 1, :drop) fails :address_over_quota
}

// This doesn't use the model, which shares the broker's idea of which resizes are safe.
test "no run of resizes costs anyone a message, if all of them went in with nobody short" {
  var rng = random.new(u64(each(0..100))), broker = Broker(20, max_allowance)
  for id in 1..=4 {
    _ = broker.subscribe("news", :this_machine, id, Policy.all[rng.below(2)])
  }

  for number in 0..300 {
    id = 1 + rng.below(4)
    sent = numbered_message(Body.all[rng.below(Body.all.size)], number)
    match rng.below(3) {
      0 => {
        _ = refusal_of_resize(() => broker.resize("news", id, 1 + rng.below(max_allowance)))
      }
      1 => { expect broker.next("news", id)?.lost == 0 }
      else => if broker.short_count("news", pages_for(sent.bytes)) == 0 {
        _ = broker.admit("news", sent.bytes)
      }
    }

    expect broker.readers("news").count(reader => reader.lost == 0) == 4
  }
}

// The readers here come to rely on sharing, and some lose messages.
test "no resize changes any backlog, or disconnects anyone" {
  var rng = random.new(u64(each(0..100)))
  var broker = Broker(small_pool, max_allowance), model = Model { pool: small_pool }
  for _ in 0..200 {
    step = crowded_step(edit rng)
    before = holdings(broker)
    take_step(edit broker, edit model, step)
    if step is :resize(_, _) { expect holdings(broker) == before }
  }
}

fn holdings(broker: Broker) -> List<(ReaderId, Int, Int)> {
  broker.report().accounts.map(each => (each.reader.id, Int(each.reader.backlog), each.reader.lost))
}

test "a resize counts against its address in place of the old allowance" {
  var broker = Broker(12, 5)
  first = broker.subscribe("news", :remote(1), 3, :drop)
  second = broker.subscribe("sport", :remote(1), 2, :drop)
  expect broker.resize("news", first, 4)
  for _ in 0..2 { _ = broker.subscribe("news", :this_machine, 3, :drop) }

  // The pool is exhausted too, so these also show the order of the refusals.
  expect broker.resize("news", first, 6) fails :allowance_too_large
  expect broker.resize("news", first, 5) fails :address_over_quota
  expect broker.resize("news", first, 4)
  expect broker.resize("sport", second, 1)
  expect broker.resize("news", first, 5)
}

test "a reader that has been disconnected can't resize" {
  var broker = Broker(4, 2)
  id = broker.subscribe("news", :this_machine, 1, :disconnect)
  for number in 1..=2 { _ = broker.publish("news", [u8(number)]) }
  expect broker.topics.is_empty() and broker.report().used_pages == 0
  expect not broker.resize("news", id, 2)
}

test "a reader gets its message, even if the read ends with all of the topic's readers gone" {
  var broker = Broker(4, 2)
  first = broker.subscribe("news", :this_machine, 2, :disconnect)
  _ = broker.subscribe("news", :this_machine, 2, :disconnect)
  for number in 1..=4 { _ = broker.publish("news", [u8(number)]) }

  // The other can't pay for the first message alone, and then this one can't pay for the rest.
  expect broker.next("news", first) == Delivery { message: [1], lost: 0 }
  expect broker.topics.is_empty() and broker.report().used_pages == 0
}
