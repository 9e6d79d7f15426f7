// Why taking from those who can't pay, a round at a time, loses only what has to be lost.
part of fairness

// Whether each message that the reader dropped was more than it could pay for, among `backlogs`.
pub spec fn Inbox.had_to_drop(self, before: Inbox, backlogs: [Int]) -> Bool {
  @is_left_of(before) and every count in 0..@lost - before.lost {
    not can_pay(backlogs, total_pages(before.messages[count..]), before.allowance)
  }
}

// Whether a round left the reader with all that it could pay for, among `backlogs`.
pub spec fn Inbox.is_billed_fairly(self, backlogs: [Int], after: [Inbox]) -> Bool {
  (@policy is :disconnect and not can_pay(backlogs, total_pages(@messages), @allowance))
    or any kept in after { kept.had_to_drop(self, backlogs) }
}

pub proof fn Inbox.drops_one_more(self, before: Inbox, after: Inbox, backlogs: [Int]) {
  require @had_to_drop(before, backlogs), @policy is :drop, @messages.size >= 1
  require not can_pay(backlogs, total_pages(@messages), @allowance)
  require after == Inbox { ..self, messages: @messages[1..], lost: @lost + 1 }
  claim after.had_to_drop(before, backlogs)
}

// A round has dealt with the readers before `at`, and now leaves that one with `kept`.
pub proof fn round_continues(
  before: [Inbox],
  at: Int,
  backlogs: [Int],
  after: [Inbox],
  kept: Inbox,
) {
  require 0 <= at < before.size, kept.had_to_drop(before[at], backlogs), is_within(after, before)
  require every i in 0..at { before[i].is_billed_fairly(backlogs, after) }
  claim is_within(after + [kept], before)
  claim every i in 0..=at { before[i].is_billed_fairly(backlogs, after + [kept]) }

  prove (after + [kept])[after.size] == kept
}

pub proof fn fair_round(before: [Inbox], after: [Inbox]) {
  require is_within(after, before)
  require every inbox in before { inbox.is_billed_fairly(backlogs_of(before), after) }
  claim loses_only_what_it_must(before, after)

  prove every other: List<Inbox> {
    if is_within(other, before) and is_affordable(other) { is_within(other, after) }
  } by {
    round_spares(before, after, other)
  }
}

proof fn round_spares(before: [Inbox], after: [Inbox], other: [Inbox]) {
  require every inbox in before { inbox.is_billed_fairly(backlogs_of(before), after) }
  require is_within(other, before), is_affordable(other)
  claim is_within(other, after)

  prove every inbox in other {
    any kept in after { inbox.is_left_of(kept) }
  } by {
    shares_only_rise(before, other, total_pages(inbox.messages))
    if before.first_where(each => inbox.is_left_of(each)) is some(earlier) {
      round_spares_reader(earlier, inbox, backlogs_of(before), after)
    }
  }
}

proof fn round_spares_reader(before: Inbox, other: Inbox, backlogs: [Int], after: [Inbox]) {
  require before.is_billed_fairly(backlogs, after), other.is_left_of(before)
  require can_pay(backlogs, total_pages(other.messages), other.allowance)
  claim any kept in after { other.is_left_of(kept) }

  if after.first_where(each => each.had_to_drop(before, backlogs)) is some(kept) {
    prove other.messages == before.messages[other.lost - before.lost..]
    prove kept.lost <= other.lost
    prove other.is_left_of(kept)
  }
}

// A share never falls because someone else lets go.
proof fn shares_only_rise(before: [Inbox], after: [Inbox], backlog: Int) {
  require is_within(after, before), after.all_distinct(inbox => inbox.id)
  claim share(backlogs_of(before), backlog) <= share(backlogs_of(after), backlog)
  decreases max(backlog, 0)

  if backlog > 0 {
    shares_only_rise(before, after, backlog - 1)
    holders_only_leave(before, after, backlog)
    shares.fewer_holders_pay_more(
      holders(backlogs_of(after), backlog),
      holders(backlogs_of(before), backlog),
    )
  }
}

spec fn holding(inboxes: [Inbox], age: Int) -> [Inbox] {
  claim result.size == holders(backlogs_of(inboxes), age)

  inboxes.filter(inbox => total_pages(inbox.messages) >= age)
}

proof fn holders_only_leave(before: [Inbox], after: [Inbox], age: Int) {
  require is_within(after, before), after.all_distinct(inbox => inbox.id)
  claim holders(backlogs_of(after), age) <= holders(backlogs_of(before), age)

  ids = holding(before, age).map(inbox => inbox.id)
  prove every inbox in holding(after, age) { ids.has(inbox.id) } by {
    if before.first_where(each => inbox.is_left_of(each)) is some(earlier) {
      prove total_pages(inbox.messages) <= total_pages(earlier.messages)
      prove holding(before, age).has(earlier)
    }
  }

  pigeonhole(holding(after, age), inbox => inbox.id, ids)
}

proof fn is_within_itself(inboxes: [Inbox]) {
  claim is_within(inboxes, inboxes)

  prove every inbox in inboxes { inbox.is_left_of(inbox) }
}

proof fn within_is_transitive(last: [Inbox], middle: [Inbox], first: [Inbox]) {
  require is_within(last, middle), is_within(middle, first)
  claim is_within(last, first)

  prove every inbox in last {
    any earlier in first { inbox.is_left_of(earlier) }
  } by {
    if middle.first_where(each => inbox.is_left_of(each)) is some(between) {
      if first.first_where(each => between.is_left_of(each)) is some(earlier) {
        prove inbox.is_left_of(earlier)
      }
    }
  }
}

pub proof fn reordering_loses_nothing(before: [Inbox], after: [Inbox]) {
  require is_permutation(after, before)
  claim loses_only_what_it_must(before, after)

  prove every inbox in before {
    after.has(inbox) and inbox.had_to_drop(inbox, backlogs_of(before))
  }

  prove every inbox in after { before.has(inbox) and inbox.is_left_of(inbox) }

  fair_round(before, after)
}

pub proof fn rounds_combine(first: [Inbox], middle: [Inbox], last: [Inbox]) {
  require loses_only_what_it_must(first, middle), loses_only_what_it_must(middle, last)
  claim loses_only_what_it_must(first, last)

  unfold loses_only_what_it_must(first, middle)
  unfold loses_only_what_it_must(middle, last)
  within_is_transitive(last, middle, first)
}

proof fn keeps_affordable(wanted: [Inbox], actual: [Inbox], other: List<Inbox>) {
  require loses_only_what_it_must(wanted, actual), other.size <= 1 << 48
  require is_within(other, wanted), is_affordable(other)
  claim is_within(other, actual) and is_within(actual, wanted)
}

pub proof fn read_costs_one_message(before: [Inbox], after: [Inbox], inbox: Inbox) {
  spec rest = inbox.messages[min(1, inbox.messages.size)..]
  spec wanted = after_read(before, inbox.id)

  require before.all_distinct(each => each.id), before.has(inbox)

  claim if is_settled(wanted, after) and total_pages(rest) <= inbox.allowance {
    after.has(Inbox { ..inbox, messages: rest, lost: 0 })
  } by {
    keeps_what_it_could_pay_alone(wanted, after, Inbox { ..inbox, messages: rest, lost: 0 })
  }
}
