const now = MonotonicTime.distant_past() + 1h

fn reader_with(id: ReaderId, allowance: topic.Allowance, backlog: u8) -> Reader {
  Reader { id, origin: :this_machine, allowance, policy: :drop, backlog }
}

fn offer_of(pages: u8, fallback: Fallback, wait: Duration = 1s) -> Offer {
  require pages <= 16

  message = List.filled(Int(pages) * 4096, u8(0))
  Offer { id: 0, arrival: Arrival { number: 0 }, message, fallback, deadline: now + wait }
}

fn sent_by(id: ReaderId, offer: Offer) -> Offer {
  Offer { ..offer, sender: Sender { topic: "news", id } }
}

// Each offer's id is its position.
fn decision(queue: [Offer], readers: [Reader], at: MonotonicTime = now) -> Decision {
  decide(List.filled_by(queue.size, id => Offer { ..queue[id], id }), queue.size, readers, at)
}

test "an offer goes in just if every reader has room, even with no time to wait" {
  fallback = each(Fallback.all)
  readers = [reader_with(1, 3, 1), reader_with(2, 9, 7)]
  expect decision([offer_of(2, fallback, each(0s, 1s))], readers) == :admit(0)
  expect decision([offer_of(3, fallback)], readers) == :wait
  expect decision([offer_of(16, fallback)], []) == :admit(0)
}

test "a small offer passes a large one only when it's forced" {
  readers = [reader_with(1, 2, 1)]
  large = offer_of(2, each(Fallback.all))
  expect decision([copy large, offer_of(1, each(Fallback.all))], readers) == :wait
  expect decision([copy large, offer_of(1, :refuse, 0s)], readers) == :refuse([1])
  expect decision([copy large, offer_of(1, :force, 0s)], readers) == :admit(1)
}

test "offers whose time has run out keep their order" {
  queue = [offer_of(1, :force, 2s), offer_of(1, :force, 1s)]
  expect decision(queue, [reader_with(1, 1, 1)], now + 2s) == :admit(0)
}

test "only a refuse offer waits for a lagging reader" {
  lagging = Reader { ..reader_with(1, 1, 1), is_lagging: true }
  expect decision([offer_of(1, :refuse)], [lagging]) == :wait
  expect decision([offer_of(1, :force)], [lagging]) == :admit(0)
  expect decision([offer_of(1, :force)], [lagging, reader_with(2, 1, 1)]) == :wait
}

test "no offer waits for a reader that can't make room" {
  (hopeless, sender) = each((reader_with(1, 1, 0), 3), (reader_with(1, 9, 8), 1))
  slow = reader_with(2, 2, 2)
  refuse = sent_by(sender, offer_of(2, :refuse))
  force = sent_by(sender, offer_of(2, :force))
  expect decision([offer_of(1, :refuse), refuse], [slow, hopeless]) == :refuse([1])
  expect decision([copy force], [slow, hopeless]) == :wait
  expect decision([force], [hopeless]) == :admit(0)
}

test "a sender that has room itself waits for the others" {
  readers = [reader_with(1, 2, 1), reader_with(2, 1, 1)]
  expect decision([sent_by(1, offer_of(1, :refuse))], readers) == :wait
}

test "every offer that's in vain is refused at once" {
  queue = [offer_of(3, :refuse), offer_of(3, :force), sent_by(1, offer_of(1, :refuse))]
  expect decision(queue, [reader_with(1, 2, 2)]) == :refuse([0, 2])
}

test "a refuse offer whose time is up is refused, even if it has room by then" {
  queue = [offer_of(1, :refuse), offer_of(1, :force), offer_of(1, :refuse)]
  expect decision(queue, [reader_with(1, 9, 0)], now + 1001ms) == :refuse([0, 2])
}

test "behind a publish, an offer can only be refused" {
  readers = [reader_with(1, 2, 0)]
  expect decide([offer_of(1, each(Fallback.all))], 0, readers, now) == :wait
  expect decide([offer_of(1, :force, 0s)], 0, readers, now) == :wait
  expect decide([offer_of(1, :refuse, 0s)], 0, readers, now) == :refuse([0])
  expect decide([offer_of(3, :refuse)], 0, readers, now) == :refuse([0])
}
