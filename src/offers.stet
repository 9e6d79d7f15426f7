// Decides when an offered message goes in, and when it's refused. hub.stet keeps the queues.
import ./pages { Message, pages_for }
import ./topic { Reader, ReaderId }

// What becomes of an offer whose time runs out.
pub type Fallback = refuse | force

// The subscription of a connection that makes an offer. It needn't be to the offer's topic.
pub data Sender { topic: Text, id: ReaderId }

pub type OfferId = Int

pub data Offer {
  id: OfferId,
  message: Message,
  fallback: Fallback,
  deadline: MonotonicTime,
  sender: Sender? = none,
}

// A refusal changes no reader, so many can be decided at once.
pub type Decision = admit(at: Size) | refuse(List<OfferId>) | wait

// Says what to do next with a topic's queue.
pub fn decide(queue: [Offer], readers: [Reader], now: MonotonicTime) -> Decision {
  hopeless = in_vain(queue, readers)
  if not hopeless.is_empty() { return :refuse(hopeless) }
  first = queue.first() else return :wait
  if not readers.any(reader => first.waits_for(reader)) { return :admit(0) }
  at = queue.find_where(offer => offer.deadline <= now) else return :wait
  match queue[at].fallback {
    :force => :admit(at)
    :refuse => :refuse([queue[at].id])
  }
}

fn Offer.waits_for(self, reader: Reader) -> Bool {
  reader.is_short(pages_for(@message))
    and (@fallback is :refuse or not (reader.is_lagging or @is_beyond(reader)))
}

// Whether the reader is short and can't make room. A sender can't read until its offer is settled.
fn Offer.is_beyond(self, reader: Reader) -> Bool {
  pages = pages_for(@message)
  pages > reader.allowance or (@sender?.id == reader.id and reader.is_short(pages))
}

// Lists the `refuse` offers that some reader can't make room for. This runs at every `next`, so it
// doesn't try each offer on each reader, but only on the smallest and on its own sender.
fn in_vain(queue: [Offer], readers: [Reader]) -> List<OfferId> {
  smallest = readers.min_by(reader => reader.allowance) else return []
  sender_ids = Set.of(queue.filter_map(offer => offer.sender?.id))
  senders = Map.of(readers.filter(each => sender_ids.has(each.id)), each => (each.id, each))
  queue.filter_map(offer => {
    own = if offer.sender is some(sender) { senders.get(sender.id) } else { none }
    is_beyond = offer.is_beyond(smallest) or (own is some(reader) and offer.is_beyond(reader))
    if offer.fallback is :refuse and is_beyond { offer.id } else { none }
  })
}
