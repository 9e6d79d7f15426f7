// One topic: its stored messages, its readers, and what happens to a reader who can't pay.
import ./billing { Backlog, Bill, Parts, parts_per_page }
import ./fairness {
  Inbox, after_leave, after_publish, after_read, after_resize, is_settled, loses_only_what_it_must,
}
import ./message_lists { is_whole, newest, total_pages }
import ./pages { Log, Message, MessagePages, Pool, pages_for }
import ./shares { can_pay, is_ascending }

part proofs/topic

pub const max_pool_pages = 1 << 24  // 64 GiB

pub type Allowance = Int where 1 <= it <= max_pool_pages
pub type ReaderId = Int

// What a reader gives up when it can't pay: its oldest messages, or its connection.
pub type Policy = drop | disconnect

// Where a reader connects from. A number stands for an IPv4 address or an IPv6 network.
pub type Origin = this_machine | remote(u64)

pub data Reader {
  id: ReaderId,
  origin: Origin,
  allowance: Allowance,
  policy: Policy,
  backlog: Backlog = 0,
  lost: Int = 0,             // how many messages it has lost since it last asked for one
  is_lagging: Bool = false,  // whether a message was forced on it since it last caught up
}

// Whether the reader couldn't pay alone for its backlog and a new message.
pub fn Reader.is_short(self, pages: MessagePages) -> Bool { @backlog + pages > @allowance }

// A reader's next message, if it has one, and how many it lost just before that.
pub data Delivery { message: List<u8>?, lost: Int }

// The readers are kept in order of their backlogs, as billing needs them.
pub type Topic { pub readonly readers: List<Reader> = [], log: Log = Log() }
  claim is_ascending(backlogs(@readers))
  // The topic holds the pages that someone has yet to read, and no others.
  claim @log.size() == longest_backlog(@readers)
  claim everyone_can_pay(@readers)
  claim has_distinct_ids(@readers)
  claim have_whole_messages(@readers, @log)

fn backlogs(readers: [Reader]) -> List<Backlog> { readers.map(reader => reader.backlog) }

fn longest_backlog(readers: [Reader]) -> Backlog { readers.last()?.backlog else 0 }

spec fn everyone_can_pay(readers: [Reader]) -> Bool {
  every reader in readers { can_pay(backlogs(readers), reader.backlog, reader.allowance) }
}

pub spec fn total_allowance(readers: [Reader]) -> Int { readers.sum(reader => reader.allowance) }

spec fn has_distinct_ids(readers: [Reader]) -> Bool { readers.all_distinct(reader => reader.id) }

pub spec fn has_id(readers: [Reader], id: ReaderId) -> Bool {
  any reader in readers { reader.id == id }
}

// Whether each backlog begins at the start of one of the log's messages.
spec fn have_whole_messages(readers: [Reader], log: Log) -> Bool {
  every reader in readers {
    reader.backlog <= log.size() and is_whole(log.messages, reader.backlog)
  }
}

spec fn total_backlog(readers: [Reader]) -> Int { readers.sum(reader => reader.backlog) }

spec fn could_pay_alone(reader: Reader) -> Bool { reader.backlog <= reader.allowance }

// What's promised to a reader, whatever the others do. `before` is the reader as it would be if
// memory were free.
pub spec fn is_treated_fairly(before: Reader, readers: [Reader]) -> Bool {
  if could_pay_alone(before) { return readers.has(before) }
  match before.policy {
    :drop => any reader in readers { reader.id == before.id and reader.policy is :drop }
    :disconnect => true
  }
}

pub spec fn with_allowance(readers: [Reader], id: ReaderId, allowance: Allowance) -> [Reader] {
  readers.map(reader => if reader.id == id { Reader { ..reader, allowance } } else { reader })
}

pub spec fn Reader.inbox(self, messages: [List<u8>]) -> Inbox {
  Inbox {
    id: @id,
    origin: @origin,
    allowance: @allowance,
    policy: @policy,
    messages: newest(messages, @backlog),
    lost: @lost,
  }
}

spec fn inboxes_of(readers: [Reader], messages: [List<u8>]) -> [Inbox] {
  readers.map(reader => reader.inbox(messages))
}

pub spec fn Topic.inboxes(self) -> [Inbox] {
  claim result.all_distinct(inbox => inbox.id)

  inboxes_of(@readers, @log.messages)
}

// Whether the reader was handed its oldest message, and told how many it had lost.
pub spec fn is_delivered(delivery: Delivery?, inboxes: [Inbox], id: ReaderId) -> Bool {
  some(given) = delivery else return every inbox in inboxes { inbox.id != id }
  any inbox in inboxes {
    inbox.id == id and given.message == inbox.messages.first() and given.lost == inbox.lost
  }
}

pub fn Topic.new() -> Topic {
  claim result.readers.is_empty() and result.used_pages() == 0

  Topic {}
}

pub fn Topic.used_pages(self) -> Size {
  claim result <= total_allowance(@readers)
  claim every reader in @readers { reader.backlog <= result }

  proof {
    shares.shares_add_up(backlogs(@readers))
    allowances_cover_shares(@readers, @readers.size)
  }

  @log.size()
}

pub fn Topic.granted_pages(self) -> Int {
  proved require total_allowance(@readers) <= max_pool_pages
  claim result == total_allowance(@readers)

  @readers.sum(reader => reader.allowance)
}

pub spec fn is_equal_share(charge: Int, reader: Reader, readers: [Reader]) -> Bool {
  billing.is_within_a_part(charge, shares.share(readers.map(each => each.backlog), reader.backlog))
}

// Returns each reader's charge, in the order of `readers`.
pub fn Topic.charges(self) -> List<Parts> {
  claim result.size == @readers.size
  claim every i, charge in result { is_equal_share(charge, @readers[i], @readers) }
  claim result.sum() == @used_pages() * parts_per_page
  claim every i, charge in result { charge <= @readers[i].allowance * parts_per_page }

  billing.charges(backlogs(@readers))
}

// A new reader only gets the messages that are published from now on.
pub fn Topic.join(edit self, edit pool: Pool, newcomer: Reader) {
  require newcomer.backlog == 0
  proved require not has_id(@readers, newcomer.id)
  claim every reader in @readers { reader.id == newcomer.id or has_id(old @readers, reader.id) }
  claim @readers.has(newcomer)
  claim is_settled((old self).inboxes() + [newcomer.inbox([])], @inboxes())
  claim every reader in old @readers { is_treated_fairly(reader, @readers) }
  claim total_allowance(@readers) <= total_allowance(old @readers) + newcomer.allowance
  claim pool.size() + @used_pages() == (old pool).size() + (old self).used_pages()

  spec wanted = @inboxes() + [newcomer.inbox([])]
  @readers.push(newcomer)
  prove inboxes_of(@readers, @log.messages) == wanted
  settle(edit @readers, edit @log, edit pool)
}

// It's safe to call this for a reader that has already gone.
pub fn Topic.leave(edit self, edit pool: Pool, id: ReaderId) {
  claim not has_id(@readers, id)
  claim is_settled(after_leave((old self).inboxes(), id), @inboxes())
  claim every reader in old @readers { reader.id == id or is_treated_fairly(reader, @readers) }
  claim every reader in @readers { has_id(old @readers, reader.id) }
  claim total_allowance(@readers) <= total_allowance(old @readers)
  claim pool.size() + @used_pages() == (old pool).size() + (old self).used_pages()

  proof inboxes_after_leave(@readers, @log.messages, id)
  @readers.retain(reader => reader.id != id)
  @readers.shrink_to_fit()  // A topic mustn't keep the room for a crowd that has gone.
  settle(edit @readers, edit @log, edit pool)
}

// No share changes, and the reader can still pay its own, so there's nothing to settle.
pub fn Topic.resize(edit self, id: ReaderId, allowance: Allowance) {
  proved require every reader in @readers {
    if reader.id == id { allowance >= min(reader.allowance, reader.backlog) }
  }

  claim @readers == with_allowance(old @readers, id, allowance)
  claim @inboxes() == after_resize((old self).inboxes(), id, allowance)
  claim every reader in old @readers {
    if reader.id == id {
      total_allowance(@readers) == total_allowance(old @readers) - reader.allowance + allowance
    }
  }

  claim @used_pages() == (old self).used_pages()

  for edit reader in @readers {
    if reader.id == id { reader.allowance = allowance }
  }
}

pub fn Topic.publish(edit self, edit pool: Pool, message: Message) {
  require pages_for(message) <= pool.size(), @used_pages() <= max_pool_pages
  claim is_settled(after_publish((old self).inboxes(), message), @inboxes())
  claim every reader in old @readers {
    is_treated_fairly(Reader { ..reader, backlog: reader.backlog + pages_for(message) }, @readers)
  }

  claim every reader in @readers { has_id(old @readers, reader.id) }
  claim total_allowance(@readers) <= total_allowance(old @readers)
  claim pool.size() + @used_pages() == (old pool).size() + (old self).used_pages()

  prove every reader in @readers {
    newest(@log.messages + [message], reader.backlog + pages_for(message))
      == newest(@log.messages, reader.backlog) + [message]
  } by {
    message_lists.newest_after_append(@log.messages, message, reader.backlog)
  }

  @log.append(edit pool, message)
  for edit reader in @readers { reader.backlog += pages_for(message) }
  prove inboxes_of(@readers, @log.messages) == after_publish((old self).inboxes(), message)
  settle(edit @readers, edit @log, edit pool)
}

// Marks each reader that's short of room for a message.
pub fn Topic.mark_lagging(edit self, pages: MessagePages) {
  claim @readers == (old @readers).map(reader => {
    Reader { ..reader, is_lagging: reader.is_lagging or reader.backlog + pages > reader.allowance }
  })

  claim @inboxes() == (old self).inboxes() and @used_pages() == (old self).used_pages()
  claim total_allowance(@readers) == total_allowance(old @readers)

  for edit reader in @readers {
    if reader.is_short(pages) { reader.is_lagging = true }
  }
}

// Ends a reader's lagging, if its backlog is empty.
pub fn Topic.catch_up(edit self, id: ReaderId) {
  claim @readers == (old @readers).map(reader => {
    if reader.id == id and reader.backlog == 0 {
      Reader { ..reader, is_lagging: false }
    } else {
      reader
    }
  })

  claim @inboxes() == (old self).inboxes() and @used_pages() == (old self).used_pages()
  claim total_allowance(@readers) == total_allowance(old @readers)

  for edit reader in @readers {
    if reader.backlog > 0 { break }  // The empty backlogs come first.
    if reader.id == id { reader.is_lagging = false }
  }
}

// Hands a reader its oldest message, which it then stops paying for. Returns none if the reader has
// been disconnected.
pub fn Topic.next(edit self, edit pool: Pool, id: ReaderId) -> Delivery? {
  claim is_delivered(result, (old self).inboxes(), id)
  claim is_settled(after_read((old self).inboxes(), id), @inboxes())
  claim every reader in old @readers { reader.id == id or is_treated_fairly(reader, @readers) }
  claim every reader in @readers { has_id(old @readers, reader.id) }
  claim total_allowance(@readers) <= total_allowance(old @readers)
  claim pool.size() + @used_pages() == (old pool).size() + (old self).used_pages()

  spec wanted = after_read(@inboxes(), id)
  at = @readers.find_where(reader => reader.id == id) else {
    proof is_already_settled(@readers, @log)
    return none
  }

  prove @inboxes()[at] == @readers[at].inbox(@log.messages)
  edit reader = @readers[at]
  lost = replace(edit reader.lost, 0)
  if reader.backlog == 0 {
    prove backlogs(@readers) == backlogs(old @readers)
    prove inboxes_of(@readers, @log.messages) == wanted
    return Delivery { message: none, lost }
  }

  message = @log.oldest(reader.backlog)
  reader.backlog -= @log.oldest_pages(reader.backlog)
  settle(edit @readers, edit @log, edit pool)
  Delivery { message, lost }
}

// Every change ends here. Readers who can't pay give something up, which raises the others' shares,
// and so it goes on until all who are left can pay. Then the pages that nobody holds are freed.
//
// A share never falls because someone else lets go. So a reader who can't pay in one round couldn't
// in a later one, and a round can deal with them all at once.
fn settle(edit readers: List<Reader>, edit log: Log, edit pool: Pool) {
  proved require have_whole_messages(readers, log)
  proved require has_distinct_ids(readers)
  claim has_distinct_ids(readers) and every reader in readers { has_id(old readers, reader.id) }
  claim is_ascending(backlogs(readers)) and everyone_can_pay(readers)
  claim log.size() == longest_backlog(readers) and have_whole_messages(readers, log)
  claim pool.size() + log.size() == (old pool).size() + (old log).size()
  claim every reader in old readers { is_treated_fairly(reader, readers) }
  claim total_allowance(readers) <= total_allowance(old readers)
  claim is_settled(inboxes_of(old readers, (old log).messages), inboxes_of(readers, log.messages))
  claim terminates

  spec wanted = inboxes_of(readers, log.messages)
  loop {
    decreases total_backlog(readers)
    invariant has_distinct_ids(readers)
      and every reader in readers { has_id(old readers, reader.id) }
    invariant every reader in old readers { is_treated_fairly(reader, readers) }
    invariant have_whole_messages(readers, log)

    // No round takes anything that an affordable outcome would have left.
    invariant loses_only_what_it_must(wanted, inboxes_of(readers, log.messages))

    spec unsorted = readers
    readers.sort_by_int(reader => reader.backlog)
    proof sorting_loses_nothing(wanted, unsorted, readers, log.messages)

    bills = bills_if_overdrawn(readers) else break
    readers = collect(readers, bills, log)
  }

  proof is_already_settled(readers, log)
  spec settled = inboxes_of(readers, log.messages)
  prove every reader in readers {
    newest(newest(log.messages, longest_backlog(readers)), reader.backlog)
      == newest(log.messages, reader.backlog)
  } by {
    message_lists.newest_of_newest(log.messages, longest_backlog(readers), reader.backlog)
  }

  log.keep_only(edit pool, longest_backlog(readers))
  prove inboxes_of(readers, log.messages) == settled
}

// Returns none if everyone can pay. An estimate is enough for as long as it finds someone who
// can't, so a long run of losses doesn't need exact bills at each round.
fn bills_if_overdrawn(readers: [Reader]) -> List<Bill>? {
  proved require is_ascending(backlogs(readers))
  claim if result is some(bills) {
    are_fair(bills, readers) and is_overdrawn(readers, bills)
  } else {
    everyone_can_pay(readers)
  }

  estimate = billing.estimate(backlogs(readers))
  if is_overdrawn(readers, estimate.bills) { return estimate.bills }
  if estimate.is_exact { return none }

  bills = billing.exact_bills(backlogs(readers))
  if is_overdrawn(readers, bills) { return bills }
  prove everyone_can_pay(readers) by { exact_bills_are_paid(readers, bills) }
  none
}

fn is_overdrawn(readers: [Reader], bills: [Bill]) -> Bool {
  require bills.size == readers.size

  any i, reader in readers { bills[i].is_over(reader.allowance) }
}

spec fn are_fair(bills: [Bill], readers: [Reader]) -> Bool {
  bills.size == readers.size
    and every i, reader in readers { bills[i].is_fair(backlogs(readers), reader.backlog) }
}

// Presents each reader with its bill, and returns those who are left.
fn collect(readers: [Reader], bills: [Bill], log: Log) -> List<Reader> {
  proved require are_fair(bills, readers)
  proved require have_whole_messages(readers, log)
  proved require has_distinct_ids(readers)
  claim has_distinct_ids(result) and every reader in result { has_id(readers, reader.id) }
  claim have_whole_messages(result, log)
  claim loses_only_what_it_must(inboxes_of(readers, log.messages), inboxes_of(result, log.messages))
  claim every reader in readers { is_treated_fairly(reader, result) }
  claim total_allowance(result) <= total_allowance(readers)
  claim if is_overdrawn(readers, bills) { total_backlog(result) < total_backlog(readers) }

  spec before = inboxes_of(readers, log.messages)
  var left = List<Reader>()
  for i, reader in readers {
    invariant has_distinct_ids(left) and every kept in left { has_id(readers[..i], kept.id) }

    // Each reader so far has lost only what it couldn't pay for at this round's shares.
    invariant every j in 0..i {
      before[j].is_billed_fairly(backlogs(readers), inboxes_of(left, log.messages))
    }

    invariant total_allowance(left) <= total_allowance(readers[..i])
    invariant total_backlog(left) <= total_backlog(readers[..i])
    invariant every j in 0..i {
      if bills[j].is_over(readers[j].allowance) {
        total_backlog(left) < total_backlog(readers[..i])
      }
    }

    proof if bills[i].is_over(reader.allowance) {
      bills[i].shows_debt(backlogs(readers), reader.backlog, reader.backlog, reader.allowance)
    }

    if bills[i].is_over(reader.allowance) and reader.policy is :disconnect { continue }
    kept = reader.trimmed_to_pay(bills[i], log, proof_only(backlogs(readers)))
    proof {
      prove before[i] == reader.inbox(log.messages)
      prove inboxes_of(left + [kept], log.messages)
        == inboxes_of(left, log.messages) + [kept.inbox(log.messages)]
    }

    left.push(kept)
  }

  proof {
    backlogs_match(readers, log)
    fairness.fair_round(before, inboxes_of(left, log.messages))
  }

  left
}

// A reader's newer pages have at least as many sharers as its oldest, so dropping them saves it no
// more than this bill suggests. It may have to drop more in the next round, but never drops too
// much.
fn Reader.trimmed_to_pay(
  take self,
  bill: Bill,
  log: Log,
  all_backlogs: ProofOnly<List<Backlog>>,
) -> Reader {
  require @backlog <= log.size()
  proved require is_whole(log.messages, @backlog)
  proved require bill.is_fair(all_backlogs, @backlog),
    @policy is :drop or not bill.is_over(@allowance)
  claim is_whole(log.messages, result.backlog)
  claim result.inbox(log.messages).had_to_drop((old self).inbox(log.messages), all_backlogs)
  claim if old @backlog <= old @allowance { result == old self }
  claim result.id == old @id and result.allowance == old @allowance and result.policy == old @policy
  claim result.backlog <= old @backlog
  claim if old @backlog > old @allowance and bill.is_over(old @allowance) {
    result.backlog < old @backlog
  }

  billed = @backlog
  while @backlog > @allowance and bill.is_over(@allowance, dropped: billed - @backlog) {
    proof bill.shows_debt(all_backlogs, billed, @backlog, @allowance)
    @backlog -= log.oldest_pages(@backlog)
    @lost += 1
  }

  self
}
