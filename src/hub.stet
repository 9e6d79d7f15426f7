// Shares the broker among the connections, and wakes the ones that a change affects.
import semaphore { Semaphore }
import tasks
import ./broker { Broker, Refusal, Report }
import ./pages { Message, MessagePages, pages_for }
import ./topic { Allowance, Delivery, Origin, Policy, ReaderId }

const published = tasks.Notify.new()
const evicted = tasks.Notify.new()
const answered = tasks.Notify.new()

// Woken when the topic gets a message.
pub fn on_message(name: Str) -> tasks.Notify { published.derive_from_text(name) }

// Woken when one of the topic's readers is disconnected because it can't pay.
pub fn on_eviction(name: Str) -> tasks.Notify { evicted.derive_from_text(name) }

// Woken when one of the topic's readers has had its `next` answered, or has left.
fn on_answer(name: Str) -> tasks.Notify { answered.derive_from_text(name) }

// The broker is edited in place, since a draft of it would be a second copy of the messages.
pub shared port Hub = SharedBroker {
  subscribe,
  leave,
  line_up,
  would_overrun,
  publish,
  ask,
  next,
  report,
  is_evicted,
  has_news,
}

pub type SharedBroker {
  broker: Broker,
  asking: Set<ReaderId> = Set(),        // the readers with a `next` that has yet to be answered
  lines: Map<Text, Semaphore> = Map(),  // each topic's publishers, while it has any
}

pub fn SharedBroker.new(take broker: Broker) -> SharedBroker { SharedBroker { broker } }

// Publishes a message, but first lets any reader that it would overrun take the ones that it has
// asked for. Publishers wait in line, so that a flood can't take all of the room as it's made.
pub fn publish_in_turn(name: Str, message: Message) -> Size fails tasks.CancelReason {
  semaphore.with_permit_from(
    request => Hub.line_up(name, request),
    () => {
      if not on_answer(name).wait_until(() => not Hub.would_overrun(name, pages_for(message))) {
        fail tasks.cancel_reason() else panic("only a cancel ends a wait with no timeout")
      }

      Hub.publish(name, message)
    },
  )
}

fn SharedBroker.subscribe(
  edit self,
  name: Str,
  origin: Origin,
  allowance: Allowance,
  policy: Policy,
) -> ReaderId fails Refusal {
  @broker.subscribe(name, origin, allowance, policy)
}

fn SharedBroker.leave(edit self, name: Str, id: ReaderId) {
  others = @broker.reader_count(name) - 1
  @broker.leave(name, id)
  @stop_asking(name, id)
  @wake_evicted(name, others)
}

fn SharedBroker.line_up(edit self, name: Str, request: semaphore.Request) -> semaphore.Response {
  edit line = @lines.get_or_insert_by(name, () => Semaphore.new(1))
  response = line.handle(request)
  if line.is_idle() { _ = @lines.swap_remove(name) }
  response
}

// Whether a message would take a reader past its allowance while it's asking for an earlier one.
fn SharedBroker.would_overrun(self, name: Str, pages: MessagePages) -> Bool {
  @broker.has_reader_where(
    name,
    reader => 0 < reader.backlog <= reader.allowance < reader.backlog + pages
      and @asking.has(reader.id),
  )
}

fn SharedBroker.publish(edit self, name: Str, message: Message) -> Size {
  reader_count = @broker.publish(name, message)
  on_message(name).wake_all()
  @wake_evicted(name, reader_count)
  reader_count
}

// Publishers may wait for this reader until it calls `next` or `leave`. So until then, its task
// mustn't wait for its client to read or write.
fn SharedBroker.ask(edit self, id: ReaderId) { @asking.add(id) }

fn SharedBroker.next(edit self, name: Str, id: ReaderId) -> Delivery? {
  reader_count = @broker.reader_count(name)
  delivery = @broker.next(name, id)
  @stop_asking(name, id)
  @wake_evicted(name, reader_count)
  delivery
}

fn SharedBroker.report(self) -> Report { @broker.report() }

fn SharedBroker.is_evicted(self, name: Str, id: ReaderId) -> Bool {
  @broker.reader(name, id) is none
}

// Whether `next` has anything to tell this reader: a message, a loss or its eviction.
fn SharedBroker.has_news(self, name: Str, id: ReaderId) -> Bool {
  reader = @broker.reader(name, id) else return true
  reader.backlog > 0 or reader.lost > 0
}

fn SharedBroker.stop_asking(edit self, name: Str, id: ReaderId) {
  @asking.swap_remove(id)
  on_answer(name).wake_all()
}

fn SharedBroker.wake_evicted(self, name: Str, expected_readers: Int) {
  if @broker.reader_count(name) < expected_readers { on_eviction(name).wake_all() }
}
