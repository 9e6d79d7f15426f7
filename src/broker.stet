// The whole of the broker's state: the pool, and the topics that share it.
import ./billing { parts_per_page }
import ./fairness { Inbox, after_leave, after_publish, after_read, after_resize, is_settled }
import ./message_lists { pages_in, total_pages }
import ./pages { Message, MessagePages, Pool, max_message_pages, pages_for }
import ./topic {
  Allowance, Delivery, Origin, Policy, Reader, ReaderId, Topic, has_id, is_delivered,
  is_treated_fairly, max_pool_pages, total_allowance,
}

// A message is stored before its readers are billed for it, so there's room for one beyond the
// pool.
const spare_pages = max_message_pages

pub type Pages = Int where 0 <= it <= max_pool_pages

// An allowance that a client asks for, which may be more than any pool has.
pub type Request = Int where it >= 1

// Why a client can't have the allowance that it asked for.
pub table Refusal     | code: Str {
  allowance_too_large | "allowance-too-large"
  address_over_quota  | "address-over-quota"
  pool_exhausted      | "pool-exhausted"
  backlog_too_large   | "backlog-too-large"
}

// Nobody is charged more than the largest allowance.
pub type Charge = Int where 0 <= it <= max_pool_pages * parts_per_page

pub data Account { topic: Text, reader: Reader, charge: Charge }

spec fn Account.is_among(self, readers: [Reader]) -> Bool {
  readers.has(@reader) and topic.is_equal_share(@charge, @reader, readers)
}

spec fn has_accounts_for(accounts: [Account], name: Str, readers: [Reader]) -> Bool {
  every reader in readers {
    any account in accounts { account.topic == name and account.reader == reader }
  }
}

// The pool and everyone's charges, at one moment.
pub data Report { pool_pages: Pages, granted_pages: Int, used_pages: Int, accounts: List<Account> }

// How many readers a message went to, and how many of them were short of room for it.
pub data Receipt { readers: Size, short: Size }

pub type Broker {
  pool_pages: Pages,
  max_allowance: Pages,
  pool: Pool,
  topics: Map<Text, Topic> = Map(),
  last_id: ReaderId = 0,
}
  // No page is promised twice.
  claim @topics.entry_list().sum(entry => total_allowance(entry.value.readers)) <= @pool_pages
  // Every page is free or in a topic's log.
  claim @pool.size() + @topics.entry_list().sum(entry => entry.value.used_pages())
    == @pool_pages + spare_pages
  // An id that has been given out is never given again.
  claim every _, entry in @topics {
    every reader in entry.readers { reader.id <= @last_id }
  }
  // A name takes no memory once its readers have gone.
  claim every _, entry in @topics { not entry.readers.is_empty() }

spec fn Broker.readers_of(self, name: Str) -> [Reader] {
  if @topics.get(name) is some(entry) { entry.readers } else { [] }
}

spec fn Broker.inboxes_on(self, name: Str) -> [Inbox] {
  if @topics.get(name) is some(entry) { entry.inboxes() } else { [] }
}

// Whether a topic's readers have as much of `wanted` as they can pay for, and all other readers
// have just what they had before.
spec fn Broker.has_settled(self, name: Str, wanted: [Inbox], before: Broker) -> Bool {
  is_settled(wanted, @inboxes_on(name)) and every other: Text {
    other == name or @inboxes_on(other) == before.inboxes_on(other)
  }
}

spec fn Broker.granted(self) -> Int {
  @topics.entry_list().sum(entry => total_allowance(entry.value.readers))
}

spec fn Broker.granted_to(self, origin: Origin) -> Int {
  @topics.entry_list().sum(entry => allowance_from(origin, entry.value.readers))
}

spec fn allowance_from(origin: Origin, readers: [Reader]) -> Int {
  claim result >= 0

  readers.sum(reader => if reader.origin == origin { reader.allowance } else { 0 })
}

// The only reasons to refuse a larger allowance, in the order that they're given. It's counted in
// place of the `held` pages that the client has now.
spec fn Broker.refusal(self, origin: Origin, allowance: Int, held: Int) -> Refusal? {
  quota = max(@pool_pages / 2, @max_allowance)
  if allowance > @max_allowance { return :allowance_too_large }
  if origin is :remote(_) and @granted_to(origin) - held + allowance > quota {
    return :address_over_quota
  }

  if @granted() - held + allowance > @pool_pages { return :pool_exhausted }
  none
}

// A reader can always keep its allowance, and can shrink as far as its backlog.
spec fn Broker.resize_refusal(self, reader: Reader, allowance: Int) -> Refusal? {
  if allowance < reader.allowance and allowance < reader.backlog { return :backlog_too_large }
  if allowance <= reader.allowance { return none }
  @refusal(reader.origin, allowance, held: reader.allowance)
}

spec fn Broker.has_limits_of(self, other: Broker) -> Bool {
  @pool_pages == other.pool_pages and @max_allowance == other.max_allowance
}

// Whether every reader but the one who acted has been given what it was promised.
spec fn is_fair_to_others(before: Broker, after: Broker, actor: ReaderId) -> Bool {
  every name: Text {
    every reader in before.readers_of(name) {
      reader.id == actor or is_treated_fairly(reader, after.readers_of(name))
    }
  }
}

pub fn Broker.new(pool_pages: Pages, max_allowance: Pages) -> Broker {
  claim result.pool_pages == pool_pages and result.max_allowance == max_allowance
  claim result.topics.is_empty()

  Broker { pool_pages, max_allowance, pool: Pool(pool_pages + spare_pages) }
}

pub fn Broker.reader_count(self, name: Str) -> Size { @topics.get(name)?.readers.size else 0 }

pub fn Broker.reader(self, name: Str, id: ReaderId) -> read Reader? {
  claim if result is some(found) {
    found.id == id and @readers_of(name).has(found)
  } else {
    not has_id(@readers_of(name), id)
  }

  (try @topics.get(name)).readers.first_where(reader => reader.id == id)
}

pub fn Broker.readers(self, name: Str) -> [Reader] {
  claim result == @readers_of(name) and result.all_distinct(reader => reader.id)

  if @topics.get(name) is some(entry) { entry.readers } else { [] }
}

fn Broker.granted_pages(self) -> Int {
  claim result == @granted()

  var total = 0
  for _, entry in @topics { total += entry.granted_pages() }
  total
}

// Another machine can't take the whole pool by opening many connections. It may have half, or the
// largest allowance if that's more.
fn Broker.is_over_quota(self, origin: Origin, allowance: Allowance) -> Bool {
  spec quota = max(@pool_pages / 2, @max_allowance)
  claim result == (origin is :remote(_) and @granted_to(origin) + allowance > quota)

  if origin is :this_machine { return false }
  var room: Pages = max(@pool_pages / 2, @max_allowance)
  spec entries = @topics.entry_list()
  for at in 0..@topics.size {
    invariant room
      == quota - entries[..at].sum(entry => allowance_from(origin, entry.value.readers))

    spec room_before = room
    readers = @topics.value_at(at).readers
    for i, reader in readers {
      invariant room == room_before - allowance_from(origin, readers[..i])

      if reader.origin == origin { room = Pages.of(room - reader.allowance) else return true }
    }
  }

  allowance > room
}

// Fails unless a client that holds `held` pages may have a larger allowance in their place.
fn Broker.check_limits(self, origin: Origin, allowance: Request, held: Pages) fails Refusal {
  require held < allowance

  extra = allowance - held
  if allowance > @max_allowance { fail Refusal.allowance_too_large }
  if @is_over_quota(origin, extra) { fail Refusal.address_over_quota }
  if @granted_pages() + extra > @pool_pages { fail Refusal.pool_exhausted }
}

pub fn Broker.subscribe(
  edit self,
  name: Str,
  origin: Origin,
  allowance: Request,
  policy: Policy,
) -> ReaderId fails Refusal {
  claim match (old self).refusal(origin, allowance, held: 0) {
    none => succeeds
    some(:allowance_too_large) => fails :allowance_too_large
    some(:address_over_quota) => fails :address_over_quota
    some(:pool_exhausted) => fails :pool_exhausted
    some(:backlog_too_large) => false
  }

  claim if succeeds {
    @readers_of(name).has(Reader { id: result, origin, allowance, policy })
  }

  claim if succeeds {
    newcomer = Inbox { id: result, origin, allowance, policy }
    @has_settled(name, (old self).inboxes_on(name) + [newcomer], old self)
  }

  claim @has_limits_of(old self)
  claim if succeeds { is_fair_to_others(old self, self, result) } else { identical(self, old self) }
  claim if succeeds { result == @last_id and @last_id == old @last_id + 1 }
  claim if succeeds {
    every other: Text { not has_id((old self).readers_of(other), result) }
  }

  claim terminates

  @check_limits(origin, allowance, held: 0)
  @last_id += 1
  @topics.get_or_insert(name, Topic())
    .join(edit @pool, Reader { id: @last_id, origin, allowance, policy })
  @last_id
}

// Returns false if the reader had already been disconnected.
pub fn Broker.resize(edit self, name: Str, id: ReaderId, allowance: Request) -> Bool fails Refusal {
  spec before = (old self).readers_of(name)
  claim every reader in before {
    if reader.id == id {
      match (old self).resize_refusal(reader, allowance) {
        none => succeeds and result
        some(:allowance_too_large) => fails :allowance_too_large
        some(:address_over_quota) => fails :address_over_quota
        some(:pool_exhausted) => fails :pool_exhausted
        some(:backlog_too_large) => fails :backlog_too_large
      }
    }
  }

  claim if not has_id(before, id) { succeeds and not result and identical(self, old self) }
  claim if fails { identical(self, old self) }

  // Nobody loses a message or a connection, and nothing changes but the one allowance.
  claim if succeeds {
    @inboxes_on(name) == after_resize((old self).inboxes_on(name), id, allowance)
  }

  claim every other: Text {
    other == name
      or (@inboxes_on(other) == (old self).inboxes_on(other)
        and @readers_of(other) == (old self).readers_of(other))
  }

  // Pages that are handed back are in the pool at once.
  claim every reader in before {
    if succeeds and reader.id == id {
      @granted() == (old self).granted() - reader.allowance + allowance
    }
  }

  // Nobody starts or stops lagging. A reader that could pay for its backlog alone still can, so
  // nobody's later read can harm it.
  claim every reader in before {
    any kept in @readers_of(name) {
      kept == Reader { ..reader, allowance: kept.allowance }
        and (reader.backlog > reader.allowance or kept.backlog <= kept.allowance)
    }
  }

  claim @has_limits_of(old self) and @last_id == old @last_id
  claim terminates

  reader = @reader(name, id) else return false
  if allowance > reader.allowance { @check_limits(reader.origin, allowance, reader.allowance) }

  // Sharing doesn't count here, since it ends whenever the others read or leave.
  if allowance < min(reader.allowance, reader.backlog) { fail Refusal.backlog_too_large }
  edit entry = @topics.get(name) else panic("the reader is on this topic")
  entry.resize(id, allowance)
  true
}

// It's safe to call this for a reader that has already gone.
pub fn Broker.leave(edit self, name: Str, id: ReaderId) {
  claim not has_id(@readers_of(name), id)
  claim @has_settled(name, after_leave((old self).inboxes_on(name), id), old self)
  claim is_fair_to_others(old self, self, id)
  claim @has_limits_of(old self) and @last_id == old @last_id
  claim terminates

  proof fairness.empty_topic_is_settled()
  edit entry = @topics.get(name) else return
  entry.leave(edit @pool, id)
  if entry.readers.is_empty() { _ = @topics.swap_remove(name) }
}

// Returns how many readers the topic had. With none, the message isn't kept.
pub fn Broker.publish(edit self, name: Str, message: Message) -> Size {
  claim result == (old self).readers_of(name).size
  claim @has_settled(name, after_publish((old self).inboxes_on(name), message), old self)
  claim every reader in (old self).readers_of(name) {
    is_treated_fairly(
      Reader { ..reader, backlog: reader.backlog + pages_for(message) },
      @readers_of(name),
    )
  }

  claim every other: Text {
    other == name or @readers_of(other) == (old self).readers_of(other)
  }

  claim @has_limits_of(old self) and @last_id == old @last_id
  claim terminates

  proof fairness.empty_topic_is_settled()
  edit entry = @topics.get(name) else return 0
  reader_count = entry.readers.size
  entry.publish(edit @pool, message)
  if entry.readers.is_empty() { _ = @topics.swap_remove(name) }
  reader_count
}

pub fn Broker.short_count(self, name: Str, pages: MessagePages) -> Size {
  @readers(name).count(reader => reader.is_short(pages))
}

// Publishes an offered message. The readers that are short of room for it become lagging.
pub fn Broker.admit(edit self, name: Str, message: Message) -> Receipt {
  spec before = (old self).readers_of(name)
  spec wanted = after_publish((old self).inboxes_on(name), message)
  claim result.readers == before.size
  claim result.short == before.count(each => each.backlog + pages_in(message) > each.allowance)
  claim @has_settled(name, wanted, old self)

  // If nobody was short, nobody loses anything, and each could still pay for its backlog alone.
  claim every inbox in wanted {
    if result.short == 0 {
      total_pages(inbox.messages) <= inbox.allowance and @inboxes_on(name).has(inbox)
    }
  } by {
    fairness.keeps_what_it_could_pay_alone(wanted, @inboxes_on(name), inbox)
  }

  // A reader that wasn't short is unharmed, and isn't made to lag, even if the message was forced.
  claim every reader in before {
    grown = reader.backlog + pages_in(message)
    if grown <= reader.allowance { @readers_of(name).has(Reader { ..reader, backlog: grown }) }
  }

  claim every other: Text {
    other == name or @readers_of(other) == (old self).readers_of(other)
  }

  claim @has_limits_of(old self) and @last_id == old @last_id
  claim terminates

  short = @short_count(name, pages_for(message))

  // The count is made from backlogs in pages, and the claims speak of lists of messages.
  prove every inbox in wanted {
    if short == 0 { total_pages(inbox.messages) <= inbox.allowance }
  }

  if edit @topics.get(name) is some(entry) { entry.mark_lagging(pages_for(message)) }
  readers = @publish(name, message)
  Receipt { readers, short }
}

// Returns none if the reader has been disconnected.
pub fn Broker.next(edit self, name: Str, id: ReaderId) -> Delivery? {
  spec before = (old self).inboxes_on(name)
  claim is_delivered(result, before, id)
  claim @has_settled(name, after_read(before, id), old self)

  // A read costs its reader just the one message, if it could pay for the rest alone.
  claim every inbox in before {
    rest = inbox.messages[min(1, inbox.messages.size)..]
    if inbox.id == id and total_pages(rest) <= inbox.allowance {
      @inboxes_on(name).has(Inbox { ..inbox, messages: rest, lost: 0 })
    }
  } by {
    fairness.read_costs_one_message(before, @inboxes_on(name), inbox)
  }

  claim is_fair_to_others(old self, self, id)
  claim @has_limits_of(old self) and @last_id == old @last_id
  claim terminates

  proof fairness.empty_topic_is_settled()
  edit entry = @topics.get(name) else return none
  delivery = entry.next(edit @pool, id)
  entry.catch_up(id)
  if entry.readers.is_empty() { _ = @topics.swap_remove(name) }
  delivery
}

// The pages in use are counted at the pool, and the charges are worked out from the backlogs.
pub fn Broker.report(self) -> Report {
  claim result.accounts.sum(account => account.charge) == result.used_pages * parts_per_page
  claim result.used_pages == @pool_pages + spare_pages - @pool.size()
  claim result.pool_pages == @pool_pages and result.granted_pages == @granted()
  claim result.used_pages <= result.granted_pages <= result.pool_pages
  claim every account in result.accounts {
    account.charge <= account.reader.allowance * parts_per_page
  }

  // There's an account for each reader, and each is charged an equal share of its pages.
  claim every account in result.accounts { account.is_among(@readers_of(account.topic)) }
  claim every name: Text { has_accounts_for(result.accounts, name, @readers_of(name)) }
  claim result.accounts.size == @topics.entry_list().sum(entry => entry.value.readers.size)
  claim terminates

  var accounts = List<Account>()
  spec entries = @topics.entry_list()
  for at in 0..@topics.size {
    invariant accounts.sum(account => account.charge)
      == entries[..at].sum(entry => entry.value.used_pages()) * parts_per_page
    invariant every entry in entries[..at] {
      has_accounts_for(accounts, entry.key, entry.value.readers)
    }

    accounts.append(accounts_of(@topics.key_at(at), @topics.value_at(at)))
  }

  accounts.sort_by_int(account => account.reader.id)
  Report {
    pool_pages: @pool_pages,
    granted_pages: @granted_pages(),
    used_pages: @pool_pages + spare_pages - @pool.size(),
    accounts,
  }
}

fn accounts_of(name: Str, entry: Topic) -> List<Account> {
  claim result.size == entry.readers.size and has_accounts_for(result, name, entry.readers)
  claim every account in result { account.topic == name and account.is_among(entry.readers) }
  claim result.sum(account => account.charge) == entry.used_pages() * parts_per_page
  claim every account in result { account.charge <= account.reader.allowance * parts_per_page }

  var accounts = List<Account>()
  for i, charge in entry.charges() {
    accounts.push(Account { topic: name, reader: entry.readers[i], charge })
  }

  accounts
}
