// Shares the broker among the connections, and wakes the ones that a change affects.
import tasks
import ./broker { Broker, Refusal, Report }
import ./pages { Message }
import ./topic { Allowance, Delivery, Origin, Policy, ReaderId }

const published = tasks.Notify.new()
const evicted = tasks.Notify.new()

// Woken when the topic gets a message.
pub fn on_message(name: Str) -> tasks.Notify { published.derive_from_text(name) }

// Woken when one of the topic's readers is disconnected because it can't pay.
pub fn on_eviction(name: Str) -> tasks.Notify { evicted.derive_from_text(name) }

// The broker is edited in place, since a draft of it would be a second copy of the messages.
pub shared port Hub = SharedBroker { subscribe, leave, publish, next, report, is_evicted, has_news }

pub data SharedBroker { broker: Broker }

fn SharedBroker.subscribe(
  edit self,
  name: Str,
  origin: Origin,
  allowance: Allowance,
  policy: Policy,
) -> ReaderId fails Refusal {
  @broker.subscribe(name, origin, allowance, policy)
}

fn SharedBroker.leave(edit self, name: Str, id: ReaderId) {
  others = @broker.reader_count(name) - 1
  @broker.leave(name, id)
  @wake_evicted(name, others)
}

fn SharedBroker.publish(edit self, name: Str, message: Message) -> Size {
  reader_count = @broker.publish(name, message)
  on_message(name).wake_all()
  @wake_evicted(name, reader_count)
  reader_count
}

fn SharedBroker.next(edit self, name: Str, id: ReaderId) -> Delivery? {
  reader_count = @broker.reader_count(name)
  delivery = @broker.next(name, id)
  @wake_evicted(name, reader_count)
  delivery
}

fn SharedBroker.report(self) -> Report { @broker.report() }

fn SharedBroker.is_evicted(self, name: Str, id: ReaderId) -> Bool {
  @broker.reader(name, id) is none
}

// Whether `next` has anything to tell this reader: a message, a loss or its eviction.
fn SharedBroker.has_news(self, name: Str, id: ReaderId) -> Bool {
  reader = @broker.reader(name, id) else return true
  reader.backlog > 0 or reader.lost > 0
}

fn SharedBroker.wake_evicted(self, name: Str, expected_readers: Int) {
  if @broker.reader_count(name) < expected_readers { on_eviction(name).wake_all() }
}
