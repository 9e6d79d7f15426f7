// Compares the hub's offers with a model that's written from the rules in README.md. After every
// step the model tries each waiting offer on each reader.
import random
import sim
import ./broker { Receipt }
import ./model { Body, Model, Name, Sent, expect_agreement, max_allowance, numbered_message }
import ./model_steps { SmallAllowance, compare_next, compare_resize, compare_subscribe, leave_both }

const pool = 60

type Seconds = Int where 0 <= it <= 3

// A step names a reader, an offer or a waiting publish by its position, counted from the newest.
type Step =
  | subscribe(Name, SmallAllowance, Policy)
  | publish(Name, Body)
  | offer(Name, Body, Fallback, Seconds, sender: u8?)
  | resize(u8, SmallAllowance)
  | next(u8)
  | leave(u8)
  | withdraw(u8)
  | line_up(Name)
  | leave_line(u8)
  | wait_a_second

// `arrival` is the number of its step, and `sender` is a position among the members.
data Offered {
  id: OfferId,
  arrival: Int,
  name: Name,
  sent: Sent,
  fallback: Fallback,
  ends: Int,
  sender: Int?,
}

type Desk {
  model: Model = Model { pool },
  waiting: List<Offered> = [],
  publishes: List<(Name, Int)> = [],  // those that are waiting, and the number of the step of each
  outcomes: Map<OfferId, Outcome> = Map(),
  now: Int = 0,
}

fn Desk.cannot_make_room(self, offered: Offered, at: Int) -> Bool {
  offered.sent.pages > @model.members[at].allowance or offered.sender == at
}

fn Desk.is_in_vain(self, offered: Offered) -> Bool {
  offered.fallback is :refuse
    and @model.short_readers(offered.name, offered.sent).any(at => @cannot_make_room(offered, at))
}

fn Desk.is_behind_publish(self, offered: Offered) -> Bool {
  @publishes.any(((name, arrival)) => name == offered.name and arrival < offered.arrival)
}

fn Desk.can_go_in(self, offered: Offered) -> Bool {
  if @is_behind_publish(offered) { return false }
  if @waiting.any(other => other.name == offered.name and other.arrival < offered.arrival) {
    return false
  }

  @model.short_readers(offered.name, offered.sent).all(at => {
    offered.fallback is :force and (@model.members[at].is_lagging or @cannot_make_room(offered, at))
  })
}

fn Desk.finish(edit self, offered: Offered, outcome: Outcome) {
  @waiting.retain(other => other.id != offered.id)
  @outcomes[offered.id] = outcome
}

fn Desk.advance_once(edit self, name: Name) -> Bool {
  for offered in copy @waiting {
    if offered.sender is some(at) and not @model.members[at].is_connected {
      @finish(offered, :sender_evicted)
    }
  }

  queue = @waiting.filter(offered => offered.name == name)
  refusable = queue.filter(offered => offered.fallback is :refuse and not @can_go_in(offered))
  var refused = refusable.filter(offered => offered.ends <= @now)
  if refused.is_empty() { refused = refusable.filter(offered => @is_in_vain(offered)) }
  for offered in refused {
    @finish(offered, :refused(@model.short_readers(name, offered.sent).size))
  }

  if not refused.is_empty() { return true }
  due = queue.first_where(offered => {
    @can_go_in(offered) or (offered.ends <= @now and not @is_behind_publish(offered))
  }) else return false

  @finish(due, :admitted(@model.admit(name, due.sent)))
  true
}

// A change on one topic can reach the other, by disconnecting a reader that has an offer there.
fn Desk.advance(edit self, first: Name) {
  while @advance_once(first) {}
  while Name.all.first_where(name => (copy self).can_advance(name)) is some(name) {
    while @advance_once(name) {}
  }
}

fn Desk.can_advance(take self, name: Name) -> Bool { @advance_once(name) }

// A connection does nothing else while its offer waits.
fn Desk.free_member(self, from_newest: u8) -> Int? {
  at = try @model.position(from_newest)
  if @waiting.any(offered => offered.sender == at) { none } else { at }
}

// Returns the topic that the step changed.
fn take_step(
  edit desk: Desk,
  edit tickets: List<Ticket>,
  edit places: List<Place>,
  step: Step,
  number: Int,
) -> Name? {
  match step {
    :subscribe(name, allowance, policy) => {
      compare_subscribe(edit desk.model, name, allowance, policy, () => {
        Hub.subscribe(name.name, :this_machine, allowance, policy)
      })

      name
    }
    :publish(name, body) => {
      sent = numbered_message(body, number)
      expect Hub.publish(name.name, sent.bytes) == desk.model.publish(name, sent)
      name
    }
    :offer(name, body, fallback, seconds, from_newest) => {
      sent = numbered_message(body, number)
      at = if from_newest is some(count) { desk.free_member(count) } else { none }
      sender = at.map(index => Sender { topic: desk.model.members[index].name.name, id: index + 1 })
      ticket = Hub.offer(name.name, sent.bytes, fallback, 1s * seconds, sender, none)
      ends = desk.now + seconds
      desk.waiting.push(Offered {
        id: ticket.id,
        arrival: number,
        name,
        sent,
        fallback,
        ends,
        sender: at,
      })

      tickets.push(ticket)
      name
    }
    :resize(from_newest, allowance) => {
      at = try desk.free_member(from_newest)
      compare_resize(edit desk.model, at, allowance, (name, id) => Hub.resize(name, id, allowance))
      desk.model.members[at].name
    }
    :next(from_newest) => {
      at = try desk.free_member(from_newest)
      compare_next(edit desk.model, at, (name, id) => Hub.next(name, id))
      desk.model.members[at].name
    }
    :leave(from_newest) => {
      at = try desk.free_member(from_newest)
      leave_both(edit desk.model, at, (name, id) => Hub.leave(name, id))
      desk.model.members[at].name
    }
    :withdraw(from_newest) => {
      if tickets.is_empty() { return none }
      ticket = tickets.remove(tickets.size - 1 - Int(from_newest) % tickets.size)
      desk.waiting.retain(offered => offered.id != ticket.id)
      desk.outcomes.swap_remove(ticket.id)
      Name.from_name(ticket.topic)
    }
    :line_up(name) => {
      places.push(Hub.line_up(name.name))
      desk.publishes.push((name, number))
      name
    }
    :leave_line(from_newest) => {
      if places.is_empty() { return none }
      at = places.size - 1 - Int(from_newest) % places.size
      _ = places.remove(at)
      desk.publishes.remove(at).0
    }
    :wait_a_second => {
      _ = tasks.sleep(1s)
      desk.now += 1
      for name in Name.all {
        for ticket in tickets {
          if ticket.topic == name.name { Hub.revisit(ticket.topic, ticket.id, ticket.deadline) }
        }
      }

      :news
    }
  }
}

fn compare_with_model(steps: [Step]) {
  sim.set_max_delay(0ms)
  var desk = Desk {}, tickets = List<Ticket>(), places = List<Place>()
  for number, step in steps {
    if take_step(edit desk, edit tickets, edit places, step, number) is some(name) {
      desk.advance(name)
    }

    expect_agreement(Hub.report(), desk.model)
    for ticket in tickets {
      expect Hub.outcome(ticket.id) == desk.outcomes.get(ticket.id)
    }
  }

  tickets.clear()
  places.clear()
  expect Hub.queues.is_empty() and Hub.lines.is_empty()
}

with Hub = SharedBroker(Broker(pool, max_allowance))

test "offers agree with a plain model" (steps: List<Step>) { compare_with_model(steps) }

// Generated steps seldom leave several offers waiting, so these are weighted toward that.
fn busy_step(edit rng: random.Rng) -> Step {
  name: Name = if rng.below(4) == 0 { :sport } else { :news }
  body: Body = if rng.below(2) == 0 { :short } else { Body.all[rng.below(Body.all.size)] }
  sender: u8? = if rng.below(3) == 0 { u8(rng.below(4)) } else { none }
  match rng.below(37) {
    0..=1 => :subscribe(name, 1 + rng.below(max_allowance), Policy.all[rng.below(2)])
    2..=3 => :publish(name, body)
    4..=13 => :offer(name, body, Fallback.all[rng.below(2)], rng.below(4), sender)
    14..=24 => :next(u8(rng.below(6)))
    25..=26 => :leave(u8(rng.below(8)))
    27 => :withdraw(u8(rng.below(4)))
    28..=31 => :resize(u8(rng.below(6)), 1 + rng.below(max_allowance))
    32 => :line_up(name)
    33..=34 => :leave_line(u8(rng.below(4)))
    else => :wait_a_second
  }
}

test "offers agree with the model through long, busy runs" {
  var rng = random.new(u64(each(0..100)))
  compare_with_model(List.filled_by(200, _ => busy_step(edit rng)))
}

test "a message isn't forced on a reader that's asking, nor just as its next is answered" {
  id = Hub.subscribe("news", :this_machine, 2, :disconnect)
  for byte in 1..=2 { _ = Hub.publish("news", [u8(byte)]) }
  Hub.ask(id)
  ticket = Hub.offer("news", List.filled(4097, u8(3)), :force, 0s, none, none)
  expect Hub.queues.held_back("news") == ticket.id
  expect Hub.next("news", id)?.message == [1]
  expect Hub.queues.held_back("news") == ticket.id and Hub.outcome(ticket.id) is none
  if each(true, false) {
    Hub.ask(id)
    expect Hub.next("news", id)?.message == [2]
    expect Hub.outcome(ticket.id) == :admitted(Receipt { readers: 1, short: 0 })
  } else {
    ticket.attend(0s)
    expect Hub.outcome(ticket.id) == :admitted(Receipt { readers: 1, short: 1 })
  }
}

fn offer_many(count: Int) {
  for _ in 0..count {
    ticket = Hub.offer("news", ['o'], :refuse, 1m, none, none)
    while ticket.outcome() is none { ticket.attend(1s) }
  }
}

// The reader is always asking, as if it had sent many `next`s ahead to a busy broker.
fn read_many(id: ReaderId, count: Int) -> List<u8> {
  var seen = List<u8>()
  while seen.size < count {
    Hub.ask(id)
    _ = tasks.sleep(10ms)
    if Hub.next("news", id)?.message is some(message) { seen.extend(message) }
  }

  seen
}

test "a stream of offers doesn't keep a publish waiting" {
  sim.set_max_delay(0ms)
  id = Hub.subscribe("news", :this_machine, 1, :disconnect)
  (seen, _, _) = tasks.all(
    () => read_many(id, 41),
    () => tasks.each_index(2, _ => offer_many(20)),
    () => {
      _ = tasks.sleep(5ms)
      publish_in_turn("news", ['p'])
    },
  )

  // One offer had gone in before the publish came, and two were in the queue.
  expect seen.find('p') == 3
}

test "a stream of publishes doesn't keep a larger forced message waiting" {
  sim.set_max_delay(0ms)
  id = Hub.subscribe("news", :this_machine, 2, :disconnect)
  (seen, _, _) = tasks.all(
    () => read_many(id, 20 + 4097),
    () => for _ in 0..20 {
      _ = tasks.sleep(1ms)
      _ = publish_in_turn("news", ['p'])
    },
    () => {
      _ = tasks.sleep(5ms)
      ticket = Hub.offer("news", List.filled(4097, u8('f')), :force, 0s, none, none)
      while ticket.outcome() is none { ticket.attend(1s) }
    },
  )

  // Two publishes had gone in before it came, and one was waiting.
  expect seen.find('f') == 3
}

test "a forced message and the publish behind it go in as soon as the reader has been answered" {
  sim.set_max_delay(0ms)
  id = Hub.subscribe("news", :this_machine, 2, :drop)
  for byte in 1..=2 { _ = Hub.publish("news", [u8(byte)]) }
  Hub.ask(id)
  started = Clock.monotonic()
  ticket = Hub.offer("news", List.filled(4097, u8(3)), :force, 0s, none, none)
  _ = tasks.all(
    () => {
      _ = tasks.sleep(10ms)
      Hub.next("news", id)
    },
    () => tasks.limit_waits(1m, () => publish_in_turn("news", [4])),
    () => while ticket.outcome() is none { ticket.attend(1m) },
  )

  expect Clock.monotonic() - started < 20ms
  expect Hub.next("news", id) == Delivery { message: [4], lost: 2 }
}
