const page = parts_per_page

// A topic with a pool of its own.
type Bench { topic: Topic = Topic(), pool: Pool = Pool(40) }

// The readers' ids are their positions in the list.
fn bench_with(readers: [(Allowance, Policy)]) -> Bench {
  var bench = Bench {}
  for id, (allowance, policy) in readers { bench.join(id, allowance, policy) }

  bench
}

fn Bench.join(edit self, id: ReaderId, allowance: Allowance, policy: Policy) {
  @topic.join(edit @pool, Reader { id, origin: :this_machine, allowance, policy })
}

fn Bench.publish(edit self, messages: [Str]) {
  for message in messages { @topic.publish(edit @pool, copy message.bytes) }
}

// Reads one message, and describes it as in "c after 2 lost".
fn Bench.next(edit self, id: ReaderId) -> Text {
  delivery = @topic.next(edit @pool, id) else return "disconnected"
  text = delivery.message?.utf8_lossy() else "nothing"
  if delivery.lost == 0 { text } else { "{text} after {delivery.lost} lost" }
}

fn Bench.charge(self, id: ReaderId) -> Int? {
  @topic.charges()[try @topic.readers.find_where(reader => reader.id == id)]
}

test "shares rise as readers finish, and the last one frees the page" {
  var bench = bench_with([(1, :drop), (1, :drop), (1, :drop)])
  bench.publish(["a"])
  expect bench.pool.size() == 39 and bench.charge(2) == page / 3
  expect bench.next(0) == "a"
  expect bench.charge(0) == 0 and bench.charge(2) == page / 2
  expect bench.next(1) == "a"
  expect bench.pool.size() == 39 and bench.charge(2) == page
  expect bench.next(2) == "a"
  expect bench.pool.size() == 40 and bench.charge(2) == 0
  expect bench.next(2) == "nothing"
}

test "a reader only gets what's published after it joins" {
  var bench = bench_with([(2, :drop)])
  bench.publish(["a"])
  bench.join(1, 2, :drop)
  bench.publish(["b"])
  expect bench.charge(0) == page + page / 2 and bench.charge(1) == page / 2
  expect bench.next(1) == "b"
}

test "a reader who can't pay gives up what it chose to" {
  var bench = bench_with([(2, each(Policy.all))])
  policy = bench.topic.readers[0].policy
  bench.publish(["a", "b", "c", "d"])
  expect bench.next(0) == if policy is :drop { "c after 2 lost" } else { "disconnected" }
  expect bench.pool.size() == if policy is :drop { 39 } else { 40 }
}

test "readers who share can hold more than each could alone, until one of them leaves" {
  var bench = bench_with([(2, :drop), (2, :disconnect)])
  bench.publish(["a", "b", "c", "d"])
  expect bench.charge(0) == 2 * page and bench.charge(1) == 2 * page
  bench.topic.leave(edit bench.pool, 1)
  expect bench.next(0) == "c after 2 lost"
}

test "one read can bring down several readers, but not one who could pay alone" {
  var bench = bench_with([(9, :drop), (1, :disconnect), (2, :disconnect), (1, :drop), (5, :drop)])
  bench.publish(["a", "b", "c", "d", "e"])
  expect bench.topic.readers.size == 5

  // Reader 1 goes, and then reader 3 has to drop a message.
  expect bench.next(0) == "a"
  expect bench.next(1) == "disconnected"
  expect bench.charge(2) == page / 2 + page
  expect bench.charge(3) == page

  for message in ["b", "c", "d", "e"] { expect bench.next(0) == message }
  expect bench.charge(2) == 2 * page
  expect bench.next(3) == "c after 2 lost"
  expect bench.next(2) == "disconnected"
  expect bench.next(4) == "a"
}

test "a message that's too large for a reader takes its older ones with it" {
  var bench = bench_with([(2, :drop)])
  bench.publish(["a", "x".repeat(9000)])
  expect bench.pool.size() == 40
  expect bench.next(0) == "nothing after 2 lost"
  expect bench.next(0) == "nothing"
}
