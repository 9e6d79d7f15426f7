const page = parts_per_page

expect charges([]) == []
expect charges([0, 0]) == [0, 0]
expect charges([3]) == [3 * page]

// Three readers share a page, and the shares rise as they finish.
expect charges([1, 1, 1]) == [page / 3, page / 3, page / 3]
expect charges([0, 1, 1]) == [0, page / 2, page / 2]
expect charges([0, 0, 1]) == [0, 0, page]

type ShortBacklog = Int where 0 <= it <= 40

// Goes through a backlog's pages, and adds an equal share of each.
fn plain_charge(backlogs: [Backlog], backlog: Int) -> F64 {
  var total = 0.0
  for age in 1..=backlog {
    total += F64(page) / F64(backlogs.count(other => other >= age))
  }

  total
}

test "up to 16 readers each pay exactly an equal share of each page" (sizes: List<ShortBacklog>) {
  backlogs: List<Backlog> = sizes.first_items(16).sorted().map(size => size)
  for i, charge in charges(backlogs) { expect F64(charge) == plain_charge(backlogs, backlogs[i]) }
}

test "among many readers, a charge is rounded by less than a part" {
  count = each(17, 101, 1000, 4096)
  longest = each(1, 7, 40)
  backlogs: List<Backlog> = List.filled_by(count, i => 1 + i * i % longest).sorted().map(n => n)
  exact = List.filled_by(longest + 1, backlog => plain_charge(backlogs, backlog))
  for i, charge in charges(backlogs) { expect (F64(charge) - exact[backlogs[i]]).abs() < 1.0 }
  expect charges(backlogs).sum() == backlogs[count - 1] * page
}

test "an estimate agrees with the exact bills, or says that it may be a part too low" (
  groups: List<(ShortBacklog, ShortBacklog)>,
) {
  backlogs: List<Backlog> = groups.first_items(8)
    .flat_map(((count, size)) => List.filled(count, size))
    .sorted()
    .map(size => size)
  quick = estimate(backlogs)
  exact = exact_bills(backlogs)
  if quick.is_exact { expect quick.bills == exact }
  for i, bill in exact { expect 0 <= bill.parts - quick.bills[i].parts <= 1 }
}

// Exact bills are slow, so ordinary backlogs mustn't need them.
expect estimate(List.filled(1000, 16_000)).is_exact
expect estimate(List.filled_by(4096, i => i)).is_exact

// 2/34 + 16/17 is a whole page.
expect not estimate(List.filled_by(34, i => if i < 17 { 2 } else { 18 })).is_exact
