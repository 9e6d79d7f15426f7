// Why taking from those who can't pay, a round at a time, loses only what has to be lost.
part of fairness

// Whether each message that the reader dropped was more than it could pay for, among `backlogs`.
pub spec fn Inbox.had_to_drop(self, before: Inbox, backlogs: [Int]) -> Bool {
  @is_left_of(before) and every count in 0..@lost - before.lost {
    not can_pay(backlogs, total_pages(before.messages[count..]), before.allowance)
  }
}

// Whether a round left the reader with all that it could pay for, among `backlogs`.
pub spec fn Inbox.is_billed_fairly(self, backlogs: [Int], after: [Inbox]) -> Bool {
  (@policy is :disconnect and not can_pay(backlogs, total_pages(@messages), @allowance))
    or any kept in after { kept.had_to_drop(self, backlogs) }
}

pub proof fn fair_round(before: [Inbox], after: [Inbox]) {
  require is_within(after, before)
  require every inbox in before { inbox.is_billed_fairly(backlogs_of(before), after) }
  claim loses_only_what_it_must(before, after)

  prove every other: List<Inbox> {
    if is_within(other, before) and is_affordable(other) { is_within(other, after) }
  } by {
    round_spares(before, after, other)
  }
}

proof fn round_spares(before: [Inbox], after: [Inbox], other: [Inbox]) {
  require every inbox in before { inbox.is_billed_fairly(backlogs_of(before), after) }
  require is_within(other, before), is_affordable(other)
  claim is_within(other, after)

  prove every inbox in other {
    any kept in after { inbox.is_left_of(kept) }
  } by {
    shares_only_rise(before, other, total_pages(inbox.messages))
    if before.first_where(each => inbox.is_left_of(each)) is some(earlier) {
      round_spares_reader(earlier, inbox, backlogs_of(before), after)
    }
  }
}

proof fn round_spares_reader(before: Inbox, other: Inbox, backlogs: [Int], after: [Inbox]) {
  require before.is_billed_fairly(backlogs, after), other.is_left_of(before)
  require can_pay(backlogs, total_pages(other.messages), other.allowance)
  claim any kept in after { other.is_left_of(kept) }
}

// A share never falls because someone else lets go.
proof fn shares_only_rise(before: [Inbox], after: [Inbox], backlog: Int) {
  require is_within(after, before), after.all_distinct(inbox => inbox.id)
  claim share(backlogs_of(before), backlog) <= share(backlogs_of(after), backlog)
  decreases max(backlog, 0)

  if backlog > 0 {
    shares_only_rise(before, after, backlog - 1)
    holders_only_leave(before, after, backlog)
    shares.fewer_holders_pay_more(
      holders(backlogs_of(after), backlog),
      holders(backlogs_of(before), backlog),
    )
  }
}

spec fn holding(inboxes: [Inbox], age: Int) -> [Inbox] {
  claim result.size == holders(backlogs_of(inboxes), age)

  inboxes.filter(inbox => total_pages(inbox.messages) >= age)
}

proof fn holders_only_leave(before: [Inbox], after: [Inbox], age: Int) {
  require is_within(after, before), after.all_distinct(inbox => inbox.id)
  claim holders(backlogs_of(after), age) <= holders(backlogs_of(before), age)

  ids = holding(before, age).map(inbox => inbox.id)
  pigeonhole(holding(after, age), inbox => inbox.id, ids)
}

pub proof fn reordering_loses_nothing(before: [Inbox], after: [Inbox]) {
  require is_permutation(after, before)
  claim loses_only_what_it_must(before, after)
}

pub proof fn empty_topic_is_settled() { claim is_settled([], []) }

pub proof fn rounds_combine(first: [Inbox], middle: [Inbox], last: [Inbox]) {
  require loses_only_what_it_must(first, middle), loses_only_what_it_must(middle, last)
  claim loses_only_what_it_must(first, last)
}

proof fn keeps_affordable(wanted: [Inbox], actual: [Inbox], other: List<Inbox>) {
  require loses_only_what_it_must(wanted, actual), other.size <= 1 << 48
  require is_within(other, wanted), is_affordable(other)
  claim is_within(other, actual) and is_within(actual, wanted)
}

pub proof fn read_costs_one_message(before: [Inbox], after: [Inbox], inbox: Inbox) {
  spec rest = inbox.messages[min(1, inbox.messages.size)..]
  spec wanted = after_read(before, inbox.id)

  require before.all_distinct(each => each.id), before.has(inbox)

  claim if is_settled(wanted, after) and total_pages(rest) <= inbox.allowance {
    after.has(Inbox { ..inbox, messages: rest, lost: 0 })
  } by {
    keeps_what_it_could_pay_alone(wanted, after, Inbox { ..inbox, messages: rest, lost: 0 })
  }
}
