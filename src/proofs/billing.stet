// The arithmetic that ties bills to exact shares.
part of billing

pub proof fn Bill.shows_debt(
  self,
  backlogs: [Backlog],
  backlog: Backlog,
  kept: Backlog,
  allowance: Backlog,
) {
  require @is_fair(backlogs, backlog), kept <= backlog, @is_over(allowance, backlog - kept)
  claim not can_pay(backlogs, kept, allowance)

  if kept < backlog {
    shares.saving_is_limited(backlogs, backlog, kept, @sharers)
    shares.page_divides_exactly(@sharers)
  }
}

proof fn scales_bounds(least: Int, most: Int, cost: Int, sharers: Int, grains: Int) {
  require sharers >= 1,
    least * sharers <= cost <= most * sharers,
    grains * sharers == cost * grains_per_part()
  claim least * grains_per_part() <= grains <= most * grains_per_part()
}

proof fn bills_add_up(bills: [Bill], backlogs: [Backlog], count: Int) {
  require 0 <= count <= bills.size == backlogs.size
  require every i, bill in bills { bill.is_exact(backlogs, backlogs[i]) }

  spec parts = bills[..count].sum(bill => bill.parts)
  claim (parts - bills[..count].count(bill => bill.is_rounded)) * grains_per_part()
    <= total_share(backlogs, backlogs[..count])
    <= parts * grains_per_part()

  decreases count

  if count > 0 { bills_add_up(bills, backlogs, count - 1) }
}
