// Decides when an offered message goes in, and when it's refused. queues.stet acts on that.
import net
import ./lines { Arrival }
import ./message_lists { pages_in }
import ./pages { Message, pages_for }
import ./topic { Reader, ReaderId }

// What becomes of an offer whose time runs out.
pub type Fallback = refuse | force

// The subscription of a connection that makes an offer. It needn't be to the offer's topic.
pub data Sender { topic: Text, id: ReaderId }

pub type OfferId = Int

pub data Offer {
  id: OfferId,
  arrival: Arrival,
  message: Message,
  fallback: Fallback,
  deadline: MonotonicTime,
  sender: Sender? = none,
  socket: net.ConnId? = none,  // the connection that it came on, whose reset withdraws it
}

// A refusal changes no reader, so many can be decided at once.
pub type Decision = admit(at: Size) | refuse(List<OfferId>) | wait

spec fn Offer.leaves_short(self, reader: Reader) -> Bool {
  reader.backlog + pages_in(@message) > reader.allowance
}

spec fn Offer.cannot_get_room_from(self, reader: Reader) -> Bool {
  pages_in(@message) > reader.allowance or (@sender is some(sender) and sender.id == reader.id)
}

spec fn Offer.is_in_vain(self, readers: [Reader]) -> Bool {
  @fallback is :refuse
    and any reader in readers { @leaves_short(reader) and @cannot_get_room_from(reader) }
}

// Whether the offer, at this position in its queue, has nobody left to wait for.
spec fn Offer.can_go_in(self, at: Int, eligible: Int, readers: [Reader]) -> Bool {
  at == 0 and at < eligible and every reader in readers {
    if @leaves_short(reader) {
      @fallback is :force and (reader.is_lagging or @cannot_get_room_from(reader))
    }
  }
}

// Says what to do next with a topic's queue. Only its first `eligible` offers may go in, since the
// rest came after a publish that's still waiting.
pub fn decide(queue: [Offer], eligible: Size, readers: [Reader], now: MonotonicTime) -> Decision {
  require eligible <= queue.size
  proved require readers.all_distinct(reader => reader.id)

  claim (result is :wait) == every at, offer in queue {
    (now < offer.deadline or (offer.fallback is :force and at >= eligible))
      and not offer.can_go_in(at, eligible, readers)
      and not offer.is_in_vain(readers)
  }

  claim if result is :admit(at) {
    at < eligible
      and (queue[at].can_go_in(at, eligible, readers)
        or (queue[at].fallback is :force and queue[at].deadline <= now))
  }

  claim if result is :refuse(ids) {
    not ids.is_empty() and every id in ids {
      any at, offer in queue {
        offer.id == id
          and offer.fallback is :refuse
          and (offer.deadline < now or not offer.can_go_in(at, eligible, readers))
          and (offer.deadline <= now or offer.is_in_vain(readers))
      }
    }
  }

  // A publisher who chose `refuse` never overruns a reader, or passes another's offer.
  claim if result is :admit(at) and queue[at].fallback is :refuse {
    at == 0 and every reader in readers { not queue[at].leaves_short(reader) }
  }

  // Whatever is ahead of a `refuse` offer, nothing else happens until it's told that it's too late.
  claim every offer in queue {
    if offer.fallback is :refuse and offer.deadline < now {
      result is :refuse(ids) and ids.has(offer.id)
    }
  }

  has_room = eligible > 0 and not readers.any(reader => queue[0].waits_for(reader))

  // An offer with no time to wait gets one look, at the instant of its deadline.
  is_just_in_time = has_room and queue[0].deadline == now
  late = queue[Int(is_just_in_time)..].filter_map(offer => {
    if offer.fallback is :refuse and offer.deadline <= now { offer.id } else { none }
  })

  if not late.is_empty() { return :refuse(late) }
  hopeless = in_vain(queue, readers)
  if not hopeless.is_empty() { return :refuse(hopeless) }
  if has_room { return :admit(0) }
  :admit(queue[..eligible].find_where(offer => offer.deadline <= now) else return :wait)
}

fn Offer.waits_for(self, reader: Reader) -> Bool {
  reader.is_short(pages_for(@message))
    and (@fallback is :refuse or not (reader.is_lagging or @is_beyond(reader)))
}

// Whether the reader is short and can't make room. A sender can't read while its offer waits.
fn Offer.is_beyond(self, reader: Reader) -> Bool {
  pages = pages_for(@message)
  pages > reader.allowance or (@sender?.id == reader.id and reader.is_short(pages))
}

// Lists the `refuse` offers that some reader can't make room for. This runs at every `next`, so it
// doesn't try each offer on each reader, but only on the smallest and on its own sender.
fn in_vain(queue: [Offer], readers: [Reader]) -> List<OfferId> {
  proved require readers.all_distinct(reader => reader.id)
  claim every offer in queue {
    if offer.is_in_vain(readers) { result.has(offer.id) }
  }

  claim every id in result {
    any offer in queue { offer.id == id and offer.is_in_vain(readers) }
  }

  smallest = readers.min_by(reader => reader.allowance) else return []
  sender_ids = Set.of(queue.filter_map(offer => offer.sender?.id))
  senders = Map.of(readers.filter(each => sender_ids.has(each.id)), each => (each.id, each))
  queue.filter_map(offer => {
    own = if offer.sender is some(sender) { senders.get(sender.id) } else { none }
    is_beyond = offer.is_beyond(smallest) or (own is some(reader) and offer.is_beyond(reader))
    if offer.fallback is :refuse and is_beyond { offer.id } else { none }
  })
}
