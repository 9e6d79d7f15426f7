const page = parts_per_page

// A topic with a pool of its own.
type Bench { topic: Topic = Topic(), pool: Pool = Pool(40) }

// The readers' ids are their positions in the list.
fn bench_with(readers: [(Allowance, Policy)]) -> Bench {
  var bench = Bench {}
  for id, (allowance, policy) in readers { bench.join(id, allowance, policy) }

  bench
}

fn Bench.join(edit self, id: ReaderId, allowance: Allowance, policy: Policy) {
  @topic.join(edit @pool, Reader { id, origin: :this_machine, allowance, policy })
}

fn Bench.publish(edit self, messages: [Str]) {
  for message in messages { @topic.publish(edit @pool, copy message.bytes) }
}

// Reads one message, and describes it as in "c after 2 lost".
fn Bench.next(edit self, id: ReaderId) -> Text {
  delivery = @topic.next(edit @pool, id) else return "disconnected"
  text = delivery.message?.utf8_lossy() else "nothing"
  if delivery.lost == 0 { text } else { "{text} after {delivery.lost} lost" }
}

fn Bench.charge(self, id: ReaderId) -> Int? {
  @topic.charges()[try @topic.readers.find_where(reader => reader.id == id)]
}

test "shares rise as readers finish, and the last one frees the page" {
  var bench = bench_with([(1, :drop), (1, :drop), (1, :drop)])
  bench.publish(["a"])
  expect bench.pool.size() == 39 and bench.charge(2) == page / 3
  expect bench.next(0) == "a"
  expect bench.charge(0) == 0 and bench.charge(2) == page / 2
  expect bench.next(1) == "a"
  expect bench.pool.size() == 39 and bench.charge(2) == page
  expect bench.next(2) == "a"
  expect bench.pool.size() == 40 and bench.charge(2) == 0
  expect bench.next(2) == "nothing"
}

test "a reader only gets what's published after it joins" {
  var bench = bench_with([(2, :drop)])
  bench.publish(["a"])
  bench.join(1, 2, :drop)
  bench.publish(["b"])
  expect bench.charge(0) == page + page / 2 and bench.charge(1) == page / 2
  expect bench.next(1) == "b"
}

test "a reader who can't pay gives up what it chose to" {
  var bench = bench_with([(2, each(Policy.all))])
  policy = bench.topic.readers[0].policy
  bench.publish(["a", "b", "c", "d"])
  expect bench.next(0) == if policy is :drop { "c after 2 lost" } else { "disconnected" }
  expect bench.pool.size() == if policy is :drop { 39 } else { 40 }
}

test "readers who share can hold more than each could alone, until one of them leaves" {
  var bench = bench_with([(2, :drop), (2, :disconnect)])
  bench.publish(["a", "b", "c", "d"])
  expect bench.charge(0) == 2 * page and bench.charge(1) == 2 * page
  bench.topic.leave(edit bench.pool, 1)
  expect bench.next(0) == "c after 2 lost"
}

test "one read can bring down several readers, but not one who could pay alone" {
  var bench = bench_with([(9, :drop), (1, :disconnect), (2, :disconnect), (1, :drop), (5, :drop)])
  bench.publish(["a", "b", "c", "d", "e"])
  expect bench.topic.readers.size == 5

  // Reader 1 goes, and then reader 3 has to drop a message.
  expect bench.next(0) == "a"
  expect bench.next(1) == "disconnected"
  expect bench.charge(2) == page / 2 + page
  expect bench.charge(3) == page

  for message in ["b", "c", "d", "e"] { expect bench.next(0) == message }
  expect bench.charge(2) == 2 * page
  expect bench.next(3) == "c after 2 lost"
  expect bench.next(2) == "disconnected"
  expect bench.next(4) == "a"
}

test "a message that's too large for a reader takes its older ones with it" {
  var bench = bench_with([(2, :drop)])
  bench.publish(["a", "x".repeat(9000)])
  expect bench.pool.size() == 40
  expect bench.next(0) == "nothing after 2 lost"
  expect bench.next(0) == "nothing"
}

test "readers who owe exactly their allowance stay, though their shares aren't whole parts" {
  policy = each(Policy.all)
  var bench = bench_with(List.filled(17, (1, policy)))
  bench.publish(List.filled(16, "old"))
  for id in 17..34 { bench.join(id, 1, policy) }
  bench.publish(["a", "b"])

  // Each of the first 17 owes 16/17 + 2/34.
  for id in 0..17 { expect bench.charge(id) == page }
  expect bench.next(0) == "old"
}

// Their product is over 10^22, so one over it is less than an estimate can resolve.
const primes = [17, 19, 23, 29, 31, 37, 41, 43, 47, 53, 59, 61, 67, 71, 73]

// How many pages `prime` readers have to share, so that the shares for all of the primes add up to
// a whole number of pages and `offset` over their product.
fn pages_shared_by(prime: Int, offset: Int) -> Int {
  var others = 1
  for other in primes {
    if other != prime { others = others * other % prime }
  }

  for count in 1..prime {
    if (count * others - offset) % prime == 0 { return count }
  }

  panic("a prime has an inverse")
}

test "the least amount over an allowance is too much, and the least amount under it isn't" {
  offset = each(-1, 1)
  owed = primes.sum(prime => pages_shared_by(prime, offset) * 1000 / prime).ceil_div(1000)
  var bench = Bench { pool: Pool(600) }
  for id in 0..17 { bench.join(id, owed, :disconnect) }
  for prime in primes {
    for id in bench.topic.readers.size..prime { bench.join(id, 600, :drop) }
    expect bench.charge(0) is not none
    bench.publish(List.filled(pages_shared_by(prime, offset), "a"))
  }

  expect bench.topic.readers.size == if offset < 0 { 73 } else { 56 }
  expect bench.topic.charges().sum() == bench.topic.used_pages() * page
}

// With a message between one reader and the next, the first of `count` readers owes 1 + 1/2 + ... +
// 1/count. This is the largest allowance that's less than that.
fn too_little_to_be_first(count: Int) -> Int {
  var owed = 0.0
  for sharers in 1..=count { owed += 1.0 / F64(sharers) }
  owed.ceil().to_int_clamped(2, 100) - 1
}

test "one departure can bring down a long chain of readers, each after the last" {
  var bench = Bench { pool: Pool(300) }
  bench.join(0, 300, :drop)
  for id in 1..=200 {
    bench.join(id, too_little_to_be_first(201 - id), :disconnect)
    bench.publish(["a"])
  }

  expect bench.topic.readers.size == 201
  bench.topic.leave(edit bench.pool, 0)
  expect bench.topic.readers.map(reader => reader.id) == [200]
  expect bench.pool.size() == 299
}
