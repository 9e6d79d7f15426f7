// Compares the broker with a model that's written from the spec's words. The model keeps a list of
// messages for each reader, divides each message's cost separately, and takes one thing at a time
// from a reader who can't pay.
import random

const small_pool = 12
const large_pool = 60  // That's enough readers for their shares to be rounded.
const model_max_allowance = 5
const unit: i128 = 9_690_712_164_777_231_700_912_800  // Every number up to 60 divides this.

type Name = news | sport
type Body = empty | short | full_page | just_over_a_page | three_pages
type SmallAllowance = Int where 1 <= it <= 6

// A step names a reader by its position among all that ever subscribed, counted from the newest.
type Step =
  | subscribe(Name, SmallAllowance, Policy)
  | publish(Name, Body)
  | admit(Name, Body)
  | next(u8)
  | leave(u8)

table size_and_pages(body: Body) -> (Int, Int) {
  :empty            => (0, 1)
  :short            => (10, 1)
  :full_page        => (4096, 1)
  :just_over_a_page => (4097, 2)
  :three_pages      => (10_000, 3)
}

data Sent { bytes: List<u8>, pages: Int }

data Member {
  name: Name,
  allowance: Int,
  policy: Policy,
  unread: List<Int> = [],  // positions in `sent`
  lost: Int = 0,
  is_connected: Bool = true,
  is_lagging: Bool = false,
}

// A member's id is its position plus one.
type Model { pool: Pages, sent: List<Sent> = [], members: List<Member> = [] }

fn Model.holders(self, message: Int) -> Int { @members.count(member => member.unread.has(message)) }

fn Model.charge(self, member: Member) -> i128 {
  var total: i128 = 0
  for message in member.unread { total += @sent[message].pages * unit / @holders(message) }
  total
}

fn Model.backlog(self, member: Member) -> Int { member.unread.sum(message => @sent[message].pages) }

// The positions of the topic's readers whose whole backlog and the message exceed their allowance.
fn Model.short_readers(self, name: Name, sent: Sent) -> List<Int> {
  List.filled_by(@members.size, at => at).filter(at => {
    member = @members[at]
    member.is_connected and member.name == name and @backlog(member) + sent.pages > member.allowance
  })
}

fn Model.granted(self) -> Int {
  @members.sum(member => if member.is_connected { member.allowance } else { 0 })
}

fn Model.used(self) -> Int {
  held = Set.of(@members.flat_map(member => member.unread))
  held.keys().sum(message => @sent[message].pages)
}

fn Model.disconnect(edit self, at: Int) {
  @members[at].is_connected = false
  @members[at].unread.clear()
}

fn Model.settle(edit self) {
  while @members.find_where(member => @charge(member) > member.allowance * unit) is some(at) {
    if @members[at].policy is :disconnect {
      @disconnect(at)
    } else {
      _ = @members[at].unread.remove(0)
      @members[at].lost += 1
    }
  }
}

fn numbered_message(body: Body, number: Int) -> Sent {
  (size, pages) = size_and_pages(body)
  Sent { bytes: List.filled_by(size, at => u8((at + number) % 251)), pages }
}

fn Model.publish(edit self, name: Name, sent: Sent) -> Size {
  var reader_count = 0
  for edit member in @members {
    if not member.is_connected or member.name != name { continue }
    member.unread.push(@sent.size)
    reader_count += 1
  }

  @sent.push(sent)
  @settle()
  reader_count
}

fn Model.admit(edit self, name: Name, sent: Sent) -> Receipt {
  short = @short_readers(name, sent)
  for at in short { @members[at].is_lagging = true }
  Receipt { readers: @publish(name, sent), short: short.size }
}

fn Model.next(edit self, at: Int) -> Delivery? {
  edit member = @members[at]
  if not member.is_connected { return none }
  lost = replace(edit member.lost, 0)
  oldest: Int? = if member.unread.is_empty() { none } else { member.unread.remove(0) }
  @settle()
  if @members[at].unread.is_empty() { @members[at].is_lagging = false }
  Delivery { message: oldest.map(number => @sent[number].bytes), lost }
}

fn Model.position(self, from_newest: u8) -> Int? {
  if @members.is_empty() { return none }
  @members.size - 1 - Int(from_newest) % @members.size
}

fn take_step(edit broker: Broker, edit model: Model, step: Step) {
  match step {
    :subscribe(name, allowance, policy) => {
      if allowance > model_max_allowance {
        expect broker.subscribe(
          name.name, :this_machine, allowance, policy,
        ) fails :allowance_too_large
      } else if model.granted() + allowance > model.pool {
        expect broker.subscribe(name.name, :this_machine, allowance, policy) fails :pool_exhausted
      } else {
        model.members.push(Member { name, allowance, policy })
        expect broker.subscribe(name.name, :this_machine, allowance, policy) == model.members.size
      }
    }
    :publish(name, body) => {
      sent = numbered_message(body, model.sent.size)
      expect broker.publish(name.name, sent.bytes) == model.publish(name, sent)
    }
    :admit(name, body) => {
      sent = numbered_message(body, model.sent.size)
      expect broker.admit(name.name, sent.bytes) == model.admit(name, sent)
    }
    :next(from_newest) => {
      at = model.position(from_newest) else return
      expect broker.next(model.members[at].name.name, at + 1) == model.next(at)
    }
    :leave(from_newest) => {
      at = model.position(from_newest) else return
      broker.leave(model.members[at].name.name, at + 1)
      model.disconnect(at)
    }
  }

  model.settle()
}

fn expect_agreement(broker: Broker, model: Model) {
  report = broker.report()
  expect report.used_pages == model.used()
  expect report.granted_pages == model.granted()
  expect report.accounts.size == model.members.count(member => member.is_connected)
  for account in report.accounts {
    member = model.members[account.reader.id - 1]
    expect member.is_connected and account.topic == member.name.name
    expect account.reader.backlog == model.backlog(member)
    expect account.reader.is_lagging == member.is_lagging
    expect account.reader.lost == member.lost

    // So a share that's a whole number of parts, as all are in the small pool, is charged exactly.
    expect -unit < account.charge * unit - model.charge(member) * parts_per_page < unit
  }

  expect report.accounts.sum(account => account.charge) == model.used() * parts_per_page
}

fn compare_with_model(pool: Pages, steps: [Step]) {
  var broker = Broker(pool, model_max_allowance), model = Model { pool }
  for step in steps {
    take_step(edit broker, edit model, step)
    expect_agreement(broker, model)
  }
}

test "the broker agrees with a plain model" (steps: List<Step>) {
  compare_with_model(small_pool, steps)
}

// Generated steps seldom fill the pool, so these are weighted toward many readers who fall behind.
fn crowded_step(edit rng: random.Rng) -> Step {
  name: Name = if rng.below(8) == 0 { :sport } else { :news }
  match rng.below(22) {
    0..=3 => :subscribe(name, 1 + rng.below(3), Policy.all[rng.below(2)])
    4..=7 => :publish(name, :short)
    8..=10 => :publish(name, Body.all[rng.below(5)])
    11..=17 => :next(u8(rng.below(8)))
    18..=19 => :leave(u8(rng.below(40)))
    else => :admit(name, Body.all[rng.below(5)])
  }
}

test "the broker agrees with the model through long, crowded runs" {
  var rng = random.new(u64(each(0..100)))
  compare_with_model(small_pool, List.filled_by(300, _ => crowded_step(edit rng)))
}

// Readers arrive in two groups of the same size, so many shares come to exactly an allowance.
test "the broker agrees with the model when shares are rounded" {
  group = each(17, 19, 23, 27)
  late_messages = each(2, 3, 6)
  var rng = random.new(u64(group * late_messages)), steps = List<Step>()
  for message_count in [group - late_messages / 2, late_messages] {
    for _ in 0..group { steps.push(:subscribe(:news, 1, Policy.all[rng.below(2)])) }
    for _ in 0..message_count { steps.push(:publish(:news, :short)) }
  }

  for _ in 0..60 { steps.push(crowded_step(edit rng)) }
  compare_with_model(large_pool, steps)
}

test "another machine gets half of the pool, however many connections it opens" {
  var broker = Broker(12, 4)
  first = broker.subscribe("news", :remote(1), 4, :drop)
  _ = broker.subscribe("sport", :remote(1), 2, :drop)
  expect broker.subscribe("weather", :remote(1), 1, :drop) fails :address_over_quota
  _ = broker.subscribe("news", :remote(2), 4, :drop)

  broker.leave("news", first)
  _ = broker.subscribe("weather", :remote(1), 4, :drop)
  expect broker.report().granted_pages == 10
}

test "another machine can always have the largest allowance" {
  var broker = Broker(12, 9)
  expect broker.subscribe("news", :remote(1), 9, :drop) == 1
  expect broker.subscribe("news", :remote(1), 1, :drop) fails :address_over_quota
}

test "a reader gets its message, even if the read ends with all of the topic's readers gone" {
  var broker = Broker(4, 2)
  first = broker.subscribe("news", :this_machine, 2, :disconnect)
  _ = broker.subscribe("news", :this_machine, 2, :disconnect)
  for number in 1..=4 { _ = broker.publish("news", [u8(number)]) }

  // The other can't pay for the first message alone, and then this one can't pay for the rest.
  expect broker.next("news", first) == Delivery { message: [1], lost: 0 }
  expect broker.topics.is_empty() and broker.report().used_pages == 0
}
