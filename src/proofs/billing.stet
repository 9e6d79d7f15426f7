// The arithmetic that ties bills to exact shares.
part of billing

pub proof fn Bill.shows_debt(
  self,
  backlogs: [Backlog],
  backlog: Backlog,
  kept: Backlog,
  allowance: Backlog,
) {
  require @is_fair(backlogs, backlog), kept <= backlog, @is_over(allowance, backlog - kept)
  claim not can_pay(backlogs, kept, allowance)

  if kept < backlog {
    shares.saving_is_limited(backlogs, backlog, kept, @sharers)
    shares.page_divides_exactly(@sharers)
  }
}

proof fn Bracket.adds_up(self, sum: Bracket, cost: Parts, sharers: Int, before: Int, added: Int) {
  require sum.is_sum(self, cost, sharers),
    @holds(before),
    added * sharers == cost * grains_per_part()
  claim sum.holds(before + added)

  least = sum.low() - @low()
  brackets_quotient(least, cost / sharers, cost % sharers, slivers_per_part / sharers, sharers)
  scales_bounds(
    least,
    least + cost % sharers,
    cost * slivers_per_part,
    sharers,
    added * slivers_per_part,
  )
}

proof fn Bracket.rounds_up(self, sharers: Size, backlogs: [Backlog], backlog: Backlog) {
  require @holds(share(backlogs, backlog)), @low() <= backlog * parts_per_page * slivers_per_part
  require 1 <= sharers <= backlogs.size, sharers == holders(backlogs, backlog)
  claim @bill(sharers).is_fair(backlogs, backlog)
  claim @is_in_doubt() or @bill(sharers).is_exact(backlogs, backlog)
}

proof fn brackets_quotient(least: Int, whole: Int, left_over: Int, each_part: Int, sharers: Int) {
  require left_over >= 0, least == whole * slivers_per_part + left_over * each_part
  require each_part * sharers <= slivers_per_part <= (each_part + 1) * sharers
  claim least * sharers
    <= (whole * sharers + left_over) * slivers_per_part
    <= (least + left_over) * sharers
}

proof fn scales_bounds(least: Int, most: Int, cost: Int, sharers: Int, grains: Int) {
  require sharers >= 1,
    least * sharers <= cost <= most * sharers,
    grains * sharers == cost * grains_per_part()
  claim least * grains_per_part() <= grains <= most * grains_per_part()
}

proof fn bills_add_up(bills: [Bill], backlogs: [Backlog], count: Int) {
  require 0 <= count <= bills.size == backlogs.size
  require every i, bill in bills { bill.is_exact(backlogs, backlogs[i]) }

  spec parts = bills[..count].sum(bill => bill.parts)
  claim (parts - bills[..count].count(bill => bill.is_rounded)) * grains_per_part()
    <= total_share(backlogs, backlogs[..count])
    <= parts * grains_per_part()

  decreases count

  if count > 0 { bills_add_up(bills, backlogs, count - 1) }
}
