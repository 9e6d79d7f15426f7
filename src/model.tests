// A model of the broker that's written from the spec's words, for the tests to compare it with. It
// keeps a list of messages for each reader, divides each message's cost separately, and takes one
// thing at a time from a reader who can't pay.
import ./billing { parts_per_page }
import ./broker { Pages, Receipt, Refusal, Report }
import ./topic { Delivery, Policy }

const unit: i128 = 9_690_712_164_777_231_700_912_800  // Every number up to 60 divides this.

pub const max_allowance = 5

pub type Name = news | sport
pub type Body = empty | short | full_page | just_over_a_page | three_pages

table size_and_pages(body: Body) -> (Int, Int) {
  :empty            => (0, 1)
  :short            => (10, 1)
  :full_page        => (4096, 1)
  :just_over_a_page => (4097, 2)
  :three_pages      => (10_000, 3)
}

pub data Sent { bytes: List<u8>, pages: Int }

pub data Member {
  name: Name,
  allowance: Int,
  policy: Policy,
  unread: List<Int> = [],  // positions in `sent`
  lost: Int = 0,
  is_connected: Bool = true,
  is_lagging: Bool = false,
}

// A member's id is its position plus one.
pub data Model { pool: Pages, sent: List<Sent> = [], members: List<Member> = [] }

fn Model.holders(self, message: Int) -> Int { @members.count(member => member.unread.has(message)) }

fn Model.charge(self, member: Member) -> i128 {
  var total: i128 = 0
  for message in member.unread { total += @sent[message].pages * unit / @holders(message) }
  total
}

pub fn Model.backlog(self, member: Member) -> Int {
  member.unread.sum(message => @sent[message].pages)
}

// The positions of the topic's readers whose whole backlog and the message exceed their allowance.
pub fn Model.short_readers(self, name: Name, sent: Sent) -> List<Int> {
  List.filled_by(@members.size, at => at).filter(at => {
    member = @members[at]
    member.is_connected and member.name == name and @backlog(member) + sent.pages > member.allowance
  })
}

fn Model.granted(self) -> Int {
  @members.sum(member => if member.is_connected { member.allowance } else { 0 })
}

fn Model.used(self) -> Int {
  held = Set.of(@members.flat_map(member => member.unread))
  held.keys().sum(message => @sent[message].pages)
}

fn Model.disconnect(edit self, at: Int) {
  @members[at].is_connected = false
  @members[at].unread.clear()
}

fn Model.settle(edit self) {
  while @members.find_where(member => @charge(member) > member.allowance * unit) is some(at) {
    if @members[at].policy is :disconnect {
      @disconnect(at)
    } else {
      _ = @members[at].unread.remove(0)
      @members[at].lost += 1
    }
  }
}

pub fn numbered_message(body: Body, number: Int) -> Sent {
  (size, pages) = size_and_pages(body)
  Sent { bytes: List.filled_by(size, at => u8((at + number) % 251)), pages }
}

// Returns why it's refused, if it is.
pub fn Model.subscribe(edit self, name: Name, allowance: Int, policy: Policy) -> Refusal? {
  if allowance > max_allowance { return :allowance_too_large }
  if @granted() + allowance > @pool { return :pool_exhausted }
  @members.push(Member { name, allowance, policy })
  none
}

pub fn Model.leave(edit self, at: Int) {
  @disconnect(at)
  @settle()
}

pub fn Model.publish(edit self, name: Name, sent: Sent) -> Size {
  var reader_count = 0
  for edit member in @members {
    if not member.is_connected or member.name != name { continue }
    member.unread.push(@sent.size)
    reader_count += 1
  }

  @sent.push(sent)
  @settle()
  reader_count
}

pub fn Model.admit(edit self, name: Name, sent: Sent) -> Receipt {
  short = @short_readers(name, sent)
  for at in short { @members[at].is_lagging = true }
  Receipt { readers: @publish(name, sent), short: short.size }
}

pub fn Model.next(edit self, at: Int) -> Delivery? {
  edit member = @members[at]
  if not member.is_connected { return none }
  lost = replace(edit member.lost, 0)
  oldest: Int? = if member.unread.is_empty() { none } else { member.unread.remove(0) }
  @settle()
  if @members[at].unread.is_empty() { @members[at].is_lagging = false }
  Delivery { message: oldest.map(number => @sent[number].bytes), lost }
}

// Returns why it's refused, if it is.
pub fn Model.resize(edit self, at: Int, allowance: Int) -> Refusal? {
  member = @members[at]
  if allowance > max_allowance { return :allowance_too_large }
  if @granted() - member.allowance + allowance > @pool { return :pool_exhausted }
  if allowance < member.allowance and allowance < @backlog(member) { return :backlog_too_large }

  @members[at].allowance = allowance
  @settle()
  none
}

pub fn Model.position(self, from_newest: u8) -> Int? {
  if @members.is_empty() { return none }
  @members.size - 1 - Int(from_newest) % @members.size
}

pub fn expect_agreement(report: Report, model: Model) {
  expect report.used_pages == model.used()
  expect report.granted_pages == model.granted()
  expect report.accounts.size == model.members.count(member => member.is_connected)
  for account in report.accounts {
    member = model.members[account.reader.id - 1]
    expect member.is_connected and account.topic == member.name.name
    expect account.reader.allowance == member.allowance and account.reader.policy == member.policy
    expect account.reader.backlog == model.backlog(member)
    expect account.reader.is_lagging == member.is_lagging
    expect account.reader.lost == member.lost

    // So a share that's a whole number of parts, as all are in the small pool, is charged exactly.
    expect -unit < account.charge * unit - model.charge(member) * parts_per_page < unit
  }

  expect report.accounts.sum(account => account.charge) == model.used() * parts_per_page
}
