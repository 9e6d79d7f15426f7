// Decides when an offered message goes in, and when it's refused. hub.stet keeps the queues.
import ./pages { Message, pages_for }
import ./topic { Reader, ReaderId }

// What becomes of an offer whose time runs out.
pub type Fallback = refuse | force

// The subscription of a connection that makes an offer. It needn't be to the offer's topic.
pub data Sender { topic: Text, id: ReaderId }

pub type OfferId = Int

pub data Offer {
  id: OfferId,
  message: Message,
  fallback: Fallback,
  deadline: MonotonicTime,
  sender: Sender? = none,
}

// Which offer of a queue to settle, and whether it goes in or is refused.
pub data Decision { at: Size, goes_in: Bool }

// Picks the next offer to settle from a topic's queue, or returns none if they all have to wait.
pub fn decide(queue: [Offer], readers: [Reader], now: MonotonicTime) -> Decision? {
  if find_in_vain(queue, readers) is some(at) { return Decision { at, goes_in: false } }
  first = try queue.first()
  if not readers.any(reader => first.waits_for(reader)) { return Decision { at: 0, goes_in: true } }
  at = try queue.find_where(offer => offer.deadline <= now)
  Decision { at, goes_in: queue[at].fallback is :force }
}

fn Offer.waits_for(self, reader: Reader) -> Bool {
  reader.is_short(pages_for(@message))
    and (@fallback is :refuse or not (reader.is_lagging or @is_beyond(reader)))
}

// Whether the reader is short and can't make room. A sender can't read until its offer is settled.
fn Offer.is_beyond(self, reader: Reader) -> Bool {
  pages = pages_for(@message)
  pages > reader.allowance or (@sender?.id == reader.id and reader.is_short(pages))
}

// Finds a `refuse` offer that some reader can't make room for. This runs at every `next`, so it
// doesn't try each offer on each reader, but only on the smallest and on its own sender.
fn find_in_vain(queue: [Offer], readers: [Reader]) -> Size? {
  smallest = try readers.min_by(reader => reader.allowance)
  by_id = if queue.any(offer => offer.sender is not none) {
    Map.of(readers, reader => (reader.id, reader))
  } else {
    Map<ReaderId, Reader>()
  }

  queue.find_where(offer => {
    if offer.fallback is :force { return false }
    if offer.is_beyond(smallest) { return true }
    offer.sender is some(sender) and by_id.get(sender.id) is some(own) and offer.is_beyond(own)
  })
}
