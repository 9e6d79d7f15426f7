// Divides the cost of a topic's messages among those who have yet to read them.
//
// Every backlog is a run of the topic's newest pages, so the charges depend on nothing but the
// backlogs' sizes. The pages of the shortest backlog are held by all of the readers, the next
// backlog's further pages by all but one, and so on. That gives each reader's charge in one step,
// however many messages there are, and leaves no running totals to keep up to date.
import ./fraction { Fraction }
import ./shares {
  can_pay, grains_per_page, grains_per_part, holders, is_ascending, page_cost, share, total_share,
}

part proofs/billing

// Charges are counted in parts of a page. Every number up to 16 divides this, so nothing is rounded
// for up to 16 readers.
pub const parts_per_page = 720_720

// An estimate counts in these, so it's seldom in doubt about which part a share falls in.
const slivers_per_part = 1 << 60

pub type Backlog = Int where 0 <= it <= 1 << 32  // in pages
pub type Parts = Int where 0 <= it <= (1 << 32) * parts_per_page

// A reader's share, rounded up to a whole part, and how many readers hold its oldest page. An
// allowance is a whole number of parts, so it covers the rounded share just if it covers the exact
// one.
pub data Bill { parts: Parts = 0, is_rounded: Bool = false, sharers: Size = 1 }

// Whether the bill asks for no more than is owed.
pub spec fn Bill.is_fair(self, backlogs: [Int], backlog: Int) -> Bool {
  (@parts - 1) * grains_per_part() < share(backlogs, backlog)
    and 1 <= @sharers <= backlogs.size
    and (backlog == 0 or @sharers <= holders(backlogs, backlog))
}

pub spec fn Bill.is_exact(self, backlogs: [Int], backlog: Int) -> Bool {
  @is_fair(backlogs, backlog)
    and share(backlogs, backlog) <= @parts * grains_per_part()
    and @is_rounded == (share(backlogs, backlog) < @parts * grains_per_part())
}

// Whether the bill shows that its reader can't pay, even after dropping some pages. A reader may
// turn out to need to drop more than this suggests, but never less.
pub fn Bill.is_over(self, allowance: Backlog, dropped: Backlog = 0) -> Bool {
  i128(@parts - 1 - allowance * parts_per_page) * @sharers >= dropped * parts_per_page
}

pub data Estimate { bills: List<Bill>, is_exact: Bool }

// Bills the readers quickly. If a share is too close to a whole part to tell which side it's on,
// its bill may be a part too low, and the estimate says that it isn't exact.
pub fn estimate(backlogs: [Backlog]) -> Estimate {
  proved require is_ascending(backlogs)
  claim result.bills.size == backlogs.size
  claim every i, bill in result.bills { bill.is_fair(backlogs, backlogs[i]) }
  claim if result.is_exact {
    every i, bill in result.bills { bill.is_exact(backlogs, backlogs[i]) }
  }

  var bills = List<Bill>(), bill = Bill {}, billed: Backlog = 0, is_exact = true
  var total = Bracket {}  // the share of `billed` pages
  bills.reserve(backlogs.size)
  for i, backlog in backlogs {
    invariant bills.size == i and billed == if i == 0 { 0 } else { backlogs[i - 1] }
    invariant total.holds(share(backlogs, billed))
      and total.low() <= billed * parts_per_page * slivers_per_part
    invariant i == backlogs.size or bill.is_fair(backlogs, billed)
    invariant i == backlogs.size or not is_exact or bill.is_exact(backlogs, billed)

    if backlog > billed {
      sharers = backlogs.size - i
      cost = (backlog - billed) * parts_per_page
      sum = total.plus(cost, sharers)
      proof {
        shares.share_of_next(backlogs, i, backlog)
        shares.page_divides_exactly(sharers)
        total.adds_up(
          sum,
          cost,
          sharers,
          share(backlogs, billed),
          (backlog - billed) * page_cost(sharers),
        )
      }

      total = sum
      billed = backlog
      bill = total.bill(sharers)
      proof total.rounds_up(sharers, backlogs, backlog)
      if total.is_in_doubt() { is_exact = false }
    }

    bills.push(bill)
  }

  Estimate { bills, is_exact }
}

// A number of parts and slivers, which may be too low by `slack` slivers. A whole part of slack
// means that there's no upper bound.
data Bracket { parts: Size = 0, slivers: Slivers = 0, slack: Slivers = 0 }
  where slivers < slivers_per_part

type Slivers = Int where 0 <= it <= slivers_per_part

spec fn Bracket.low(self) -> Int { @parts * slivers_per_part + @slivers }

spec fn Bracket.holds(self, grains: Int) -> Bool {
  @low() * grains_per_part() <= grains * slivers_per_part
    and (@slack == slivers_per_part
      or grains * slivers_per_part <= (@low() + @slack) * grains_per_part())
}

// Whether a whole number of parts is among the values that it may have, and isn't the only one.
fn Bracket.is_in_doubt(self) -> Bool {
  @slack > 0 and (@slivers == 0 or @slivers + @slack >= slivers_per_part)
}

fn Bracket.bill(self, sharers: Size) -> Bill {
  require @parts + Int(@slivers > 0) <= (1 << 32) * parts_per_page

  is_rounded = @slivers > 0
  Bill { parts: @parts + Int(is_rounded), is_rounded, sharers }
}

spec fn Bracket.is_sum(self, other: Bracket, cost: Int, sharers: Int) -> Bool {
  sharers >= 1
    and @low()
      == other.low()
        + cost / sharers * slivers_per_part
        + cost % sharers * (slivers_per_part / sharers)
    and @slack == min(other.slack + cost % sharers, slivers_per_part)
}

fn Bracket.plus(self, cost: Parts, sharers: Size) -> Bracket {
  require sharers >= 1, @parts <= 1 << 55
  claim result.is_sum(self, cost, sharers)
  claim result.low() <= @low() + cost * slivers_per_part

  left_over = cost % sharers
  slivers = @slivers + left_over * (slivers_per_part / sharers)
  Bracket {
    parts: @parts + cost / sharers + slivers / slivers_per_part,
    slivers: slivers % slivers_per_part,
    slack: min(@slack + left_over, slivers_per_part),
  }
}

// Bills the readers with fractions of any size. That's slow, so it's only for an estimate in doubt.
pub fn exact_bills(backlogs: [Backlog]) -> List<Bill> {
  proved require is_ascending(backlogs)
  claim result.size == backlogs.size
  claim every i, bill in result { bill.is_exact(backlogs, backlogs[i]) }

  var bills = List<Bill>(), bill = Bill {}, billed: Backlog = 0, total = Fraction()
  for i, backlog in backlogs {
    invariant bills.size == i and billed == if i == 0 { 0 } else { backlogs[i - 1] }
    invariant total.equals(share(backlogs, billed), grains_per_part())
    invariant total.ceiling <= billed * parts_per_page
    invariant i == backlogs.size or bill.is_exact(backlogs, billed)

    if backlog > billed {
      sharers = backlogs.size - i
      cost = (backlog - billed) * parts_per_page
      sum = total.plus(cost, sharers)
      proof {
        shares.share_of_next(backlogs, i, backlog)
        shares.page_divides_exactly(sharers)
        total.adds_up(
          sum,
          cost,
          sharers,
          share(backlogs, billed),
          (backlog - billed) * page_cost(sharers),
          grains_per_part(),
        )
        sum.rounds_up(share(backlogs, backlog), grains_per_part())
      }

      total = sum
      billed = backlog
      bill = Bill { parts: total.ceiling, is_rounded: not total.is_whole(), sharers }
    }

    bills.push(bill)
  }

  bills
}

// Rounds each share up or down to a whole part, so that the total stays exact. Those that go up are
// the readers further behind.
pub fn charges(backlogs: [Backlog]) -> List<Parts> {
  proved require is_ascending(backlogs)
  claim result.size == backlogs.size
  claim every i, charge in result { is_within_a_part(charge, share(backlogs, backlogs[i])) }

  // The charges add up exactly to the pages that are held.
  claim result.sum() == (backlogs.last() else 0) * parts_per_page

  Estimate { bills: estimated, is_exact } = estimate(backlogs)
  bills = if is_exact { estimated } else { exact_bills(backlogs) }
  held = (backlogs.last() else 0) * parts_per_page
  proof {
    shares.shares_add_up(backlogs)
    bills_add_up(bills, backlogs, bills.size)
    prove bills.sum(bill => bill.parts) - bills.count(bill => bill.is_rounded)
      <= held
      <= bills.sum(bill => bill.parts)
  }

  var list = List<Parts>(), surplus = bills.sum(bill => bill.parts) - held
  for i, bill in bills {
    invariant list.size == i and 0 <= surplus <= bills[i..].count(each => each.is_rounded)
    invariant list.sum() + bills[i..].sum(each => each.parts) == held + surplus
    invariant every j in 0..i { is_within_a_part(list[j], share(backlogs, backlogs[j])) }

    discount = Int(bill.is_rounded and surplus > 0)
    surplus -= discount
    list.push(bill.parts - discount)
  }

  list
}

pub spec fn is_within_a_part(charge: Int, grains: Int) -> Bool {
  (charge - 1) * grains_per_part() < grains < (charge + 1) * grains_per_part()
}
