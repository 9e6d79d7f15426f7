// Divides the cost of a topic's messages among those who have yet to read them.
//
// Every backlog is a run of the topic's newest pages, so the charges depend on nothing but the
// backlogs' sizes. The pages of the shortest backlog are held by all of the readers, the next
// backlog's further pages by all but one, and so on. That gives each reader's charge in one step,
// however many messages there are, and leaves no running totals to keep up to date.

// Charges are counted in parts of a page. Every number up to 16 divides this, so nothing is rounded
// for up to 16 readers. With more, a part that's left over goes to the readers further behind.
pub const parts_per_page = 720_720

pub type Backlog = Int where 0 <= it <= 1 << 32  // in pages
pub type Parts = Int where 0 <= it <= (1 << 32) * parts_per_page

// The readers with shorter backlogs have paid `paid_by_others` toward this reader's pages. It
// shares the rest with the readers after it, who make `sharers` with it.
pub data Bill { paid_by_others: Parts, sharers: Size } where sharers >= 1

pub fn Bill.charge(self, backlog: Backlog) -> Int {
  (backlog * parts_per_page - @paid_by_others) / @sharers
}

pub spec fn is_ascending(backlogs: [Backlog]) -> Bool {
  every i in 0..backlogs.size, j in i..backlogs.size { backlogs[i] <= backlogs[j] }
}

// What the first `count` readers pay between them.
pub spec fn paid_by_first(backlogs: [Backlog], count: Int) -> Int {
  if not 1 <= count <= backlogs.size { return 0 }
  paid = paid_by_first(backlogs, count - 1)
  paid + (backlogs[count - 1] * parts_per_page - paid) / (backlogs.size - count + 1)
}

pub spec fn charge_of(backlogs: [Backlog], reader: Int) -> Int {
  paid_by_first(backlogs, reader + 1) - paid_by_first(backlogs, reader)
}

pub fn bills(backlogs: [Backlog]) -> List<Bill> {
  proved require is_ascending(backlogs)
  claim result.size == backlogs.size
  claim every i, bill in result { bill.charge(backlogs[i]) == charge_of(backlogs, i) }

  // Nobody pays more than it would alone.
  claim every i, backlog in backlogs { 0 <= charge_of(backlogs, i) <= backlog * parts_per_page }

  var list = List<Bill>(), paid: Parts = 0
  list.reserve(backlogs.size)
  for i, backlog in backlogs {
    invariant list.size == i and paid == paid_by_first(backlogs, i)
    invariant i == 0 or paid <= backlogs[i - 1] * parts_per_page
    invariant every j in 0..i { list[j].charge(backlogs[j]) == charge_of(backlogs, j) }

    bill = Bill { paid_by_others: paid, sharers: backlogs.size - i }
    list.push(bill)
    paid += bill.charge(backlog)
  }

  list
}

pub fn charges(backlogs: [Backlog]) -> List<Parts> {
  proved require is_ascending(backlogs)
  claim result.size == backlogs.size
  claim every i, charge in result { charge == charge_of(backlogs, i) }

  // The charges add up exactly to the pages that are held.
  claim result.sum() == (backlogs.last() else 0) * parts_per_page

  var list = List<Parts>()
  for i, bill in bills(backlogs) {
    invariant list.size == i and list.sum() == paid_by_first(backlogs, i)

    list.push(bill.charge(backlogs[i]))
  }

  list
}
