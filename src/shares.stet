// What an equal share is, with nothing rounded. Only claims use this, and billing.stet is proved
// against it.
import ./billing { parts_per_page }

// Shares are measured in grains, which are so small that any number of readers divides a part.
pub spec fn grains_per_part() -> Int {
  opaque

  claim result >= 1

  factorial(most_readers)
}

const most_readers = 1 << 56  // No list is longer.

spec fn factorial(n: Int) -> Int {
  opaque

  claim result >= 1

  if n <= 0 { 1 } else { n * factorial(n - 1) }
}

pub spec fn grains_per_page() -> Int { parts_per_page * grains_per_part() }

// How many readers have yet to read a page. The newest page's age is 1.
pub spec fn holders(backlogs: [Int], age: Int) -> Int { backlogs.count(backlog => backlog >= age) }

// What each of a page's holders pays for it.
pub spec fn page_cost(holder_count: Int) -> Int {
  opaque

  claim 0 <= result <= grains_per_page()

  grains_per_page() / max(holder_count, 1)
}

// What a reader with this backlog owes, if `backlogs` are those of all of the topic's readers.
pub spec fn share(backlogs: [Int], backlog: Int) -> Int {
  // Nobody pays more than it would alone.
  claim 0 <= result <= max(backlog, 0) * grains_per_page()

  if backlog <= 0 { return 0 }
  share(backlogs, backlog - 1) + page_cost(holders(backlogs, backlog))
}

pub spec fn can_pay(backlogs: [Int], backlog: Int, allowance: Int) -> Bool {
  share(backlogs, backlog) <= allowance * grains_per_page()
}

pub spec fn is_ascending(backlogs: [Int]) -> Bool {
  every i in 0..backlogs.size, j in i..backlogs.size { backlogs[i] <= backlogs[j] }
}

// Returns `factorial(n) / divisor`.
spec fn factorial_without(n: Int, divisor: Int) -> Int {
  claim if 1 <= divisor <= n { result * divisor == factorial(n) }

  if n <= divisor or n <= 0 { factorial(n - 1) } else { n * factorial_without(n - 1, divisor) }
}

// A page's holders pay all of it between them.
pub proof fn page_divides_exactly(holder_count: Int) {
  require 1 <= holder_count <= most_readers
  claim page_cost(holder_count) * holder_count == grains_per_page()

  cost = parts_per_page * factorial_without(most_readers, holder_count)
  prove cost * holder_count == grains_per_page()
}

pub proof fn fewer_holders_pay_more(fewer: Int, more: Int) {
  require fewer <= more
  claim page_cost(more) <= page_cost(fewer)
}

// The pages between one backlog and the next longer one all have the same holders.
pub proof fn share_of_next(backlogs: [Int], at: Int, backlog: Int) {
  spec shorter = if at == 0 { 0 } else { backlogs[at - 1] }

  require 0 <= at < backlogs.size, is_ascending(backlogs), 0 <= shorter <= backlog <= backlogs[at]

  claim if backlog > shorter { holders(backlogs, backlog) == backlogs.size - at }
  claim share(backlogs, backlog)
    == share(backlogs, shorter) + (backlog - shorter) * page_cost(backlogs.size - at)

  decreases backlog

  if backlog > shorter { share_of_next(backlogs, at, backlog - 1) }
}

// A reader's newer pages have at least as many holders as its oldest, which limits what it can save
// by dropping some.
pub proof fn saving_is_limited(backlogs: [Int], backlog: Int, kept: Int, sharers: Int) {
  require 0 <= kept <= backlog, sharers <= holders(backlogs, backlog)
  claim share(backlogs, backlog) <= share(backlogs, kept) + (backlog - kept) * page_cost(sharers)
  decreases backlog

  if kept < backlog {
    saving_is_limited(backlogs, backlog - 1, kept, sharers)
    fewer_holders_pay_more(sharers, holders(backlogs, backlog))
  }
}

pub spec fn total_share(backlogs: [Int], payers: [Int]) -> Int {
  payers.sum(backlog => share(backlogs, backlog))
}

// The shares add up exactly to the pages that are held.
pub proof fn shares_add_up(backlogs: [Int]) {
  require is_ascending(backlogs), backlogs.size <= most_readers
  require every backlog in backlogs { backlog >= 0 }
  claim total_share(backlogs, backlogs) == (backlogs.last() else 0) * grains_per_page()

  first_shares_add_up(backlogs, backlogs.size)
}

// A backlog's pages are paid for by the readers up to its own, and by an equal share from the rest.
proof fn first_shares_add_up(backlogs: [Int], count: Int) {
  spec backlog = if count == 0 { 0 } else { backlogs[count - 1] }

  require is_ascending(backlogs), 0 <= count <= backlogs.size <= most_readers
  require every other in backlogs { other >= 0 }

  claim total_share(backlogs, backlogs[..count])
      + (backlogs.size - count) * share(backlogs, backlog)
    == backlog * grains_per_page()

  decreases count

  if count > 0 {
    first_shares_add_up(backlogs, count - 1)
    share_of_next(backlogs, count - 1, backlog)
    page_divides_exactly(backlogs.size - count + 1)
  }
}
