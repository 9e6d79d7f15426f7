// Shares the broker among the connections, and follows each change through to the readers, the
// publishes (lines.stet) and the offers (queues.stet) that it affects.
import net
import tasks
import ./broker { Broker, Refusal, Report, Request }
import ./lines { Arrival, Lines, overruns }
import ./offers { Fallback, Offer, OfferId, Sender }
import ./pages { Message, MessagePages, pages_for }
import ./queues { Outcome, Queues }
import ./topic { Delivery, Origin, Policy, ReaderId }
import ./wakeups { on_eviction, on_message, on_obstacle_gone, on_offer, on_turn }

// The broker is edited in place, since a draft of it would be a second copy of the messages.
pub shared port Hub = SharedBroker {
  subscribe,
  resize,
  leave,
  ask,
  next,
  report,
  is_evicted,
  has_news,
  line_up,
  is_first,
  must_wait,
  publish,
  leave_line,
  offer,
  outcome,
  revisit,
  withdraw,
}

pub type SharedBroker {
  broker: Broker,
  asking: Set<ReaderId> = Set(),  // the readers with a `next` that has yet to be answered
  lines: Lines = Lines(),
  queues: Queues = Queues(),
}

pub fn SharedBroker.new(take broker: Broker) -> SharedBroker { SharedBroker { broker } }

// Readers

fn SharedBroker.subscribe(
  edit self,
  name: Str,
  origin: Origin,
  allowance: Request,
  policy: Policy,
) -> ReaderId fails Refusal {
  id = @broker.subscribe(name, origin, allowance, policy)
  @advance_offers(name)
  id
}

// Returns false if the reader had already been disconnected.
fn SharedBroker.resize(edit self, name: Str, id: ReaderId, allowance: Request) -> Bool
    fails Refusal {
  was_there = @broker.resize(name, id, allowance)
  @advance_offers(name)
  was_there
}

fn SharedBroker.leave(edit self, name: Str, id: ReaderId) {
  others = @broker.reader_count(name) - 1
  @broker.leave(name, id)
  @stop_asking(name, id)
  @handle_evictions(name, others)
  @advance_offers(name)
}

// Publishers may wait for this reader until it calls `next` or `leave`. So until then, its task
// mustn't wait for its client to read or write.
fn SharedBroker.ask(edit self, id: ReaderId) { @asking.add(id) }

fn SharedBroker.next(edit self, name: Str, id: ReaderId) -> Delivery? {
  reader_count = @broker.reader_count(name)
  delivery = @broker.next(name, id)
  @handle_evictions(name, reader_count)

  // The reader still counts as asking here, since it may have sent another `next` after this one.
  @advance_offers(name)
  @stop_asking(name, id)
  delivery
}

fn SharedBroker.report(self) -> Report { @broker.report() }

fn SharedBroker.is_evicted(self, name: Str, id: ReaderId) -> Bool {
  @broker.reader(name, id) is none
}

// Whether `next` has anything to tell this reader: a message, a loss or its eviction.
fn SharedBroker.has_news(self, name: Str, id: ReaderId) -> Bool {
  reader = @broker.reader(name, id) else return true
  reader.backlog > 0 or reader.lost > 0
}

fn SharedBroker.stop_asking(edit self, name: Str, id: ReaderId) {
  @asking.swap_remove(id)
  on_obstacle_gone(name).wake_all()
  if @queues.held_back(name) is some(offer) { on_offer(offer).wake_all() }
}

fn SharedBroker.handle_new_message(edit self, name: Str, reader_count: Size) {
  on_message(name).wake_all()
  @handle_evictions(name, reader_count)
}

// Tells the readers that a change has disconnected, and ends their offers.
fn SharedBroker.handle_evictions(edit self, name: Str, expected_readers: Int) {
  if @broker.reader_count(name) >= expected_readers { return }
  on_eviction(name).wake_all()
  @queues.drop_evicted(name, @broker.readers(name))
}

// Publishes

// A publish's place in its topic's line.
unique type Place { topic: Text, arrival: Arrival } cleanup Hub.leave_line(topic, arrival)

// Publishes a message, but first lets any reader that it would overrun take the ones that it has
// asked for.
pub fn publish_in_turn(name: Str, message: Message) -> Size fails tasks.CancelReason {
  place = Hub.line_up(name)
  can_go = on_turn(place.arrival).wait_until(() => Hub.is_first(name, place.arrival))
    and on_obstacle_gone(name).wait_until(() => not Hub.must_wait(name, pages_for(message)))
  if not can_go { fail_canceled() }
  Hub.publish(name, message)
}

fn fail_canceled() -> never {
  fail tasks.cancel_reason() else panic("only a cancel ends a wait with no timeout")
}

fn SharedBroker.line_up(edit self, name: Str) -> Place {
  Place { topic: name, arrival: @lines.join(name) }
}

fn SharedBroker.is_first(self, name: Str, arrival: Arrival) -> Bool {
  @lines.first(name) == arrival
}

// An offer that's held back came before every publish in the line, which mustn't take its room.
fn SharedBroker.must_wait(self, name: Str, pages: MessagePages) -> Bool {
  @queues.held_back(name) is not none or overruns(@broker.readers(name), @asking, pages)
}

fn SharedBroker.publish(edit self, name: Str, message: Message) -> Size {
  reader_count = @broker.publish(name, message)
  @handle_new_message(name, reader_count)
  @advance_offers(name)
  reader_count
}

fn SharedBroker.leave_line(edit self, name: Str, arrival: Arrival) {
  if @lines.leave(name, arrival) is some(first) { on_turn(first).wake_all() }

  // Only a later offer can have been waiting for this publish. With none, a pass would be wasted.
  if @queues.has_offer_after(name, arrival) { @advance_offers(name) }
}

// Offers

// However a connection ends, its Ticket is dropped, which withdraws an offer that's still waiting.
pub unique type Ticket { topic: Text, id: OfferId, deadline: MonotonicTime }
  cleanup Hub.withdraw(topic, id)

pub fn Ticket.outcome(self) -> Outcome? { Hub.outcome(@id) }

// Gives the offer any attention that it needs, and waits up to `timeout` for it to need more. The
// hub advances offers by itself, except that it has no timer and can't wait for a reader's answer.
pub fn Ticket.attend(self, timeout: Duration) fails tasks.CancelReason {
  time_left = @deadline - Clock.monotonic()
  Hub.revisit(@topic, @id, @deadline)
  if @outcome() is not none { return }
  _ = on_offer(@id).wait(if time_left > 0s { min(time_left, timeout) } else { timeout })
  if tasks.is_canceled() { fail_canceled() }
}

// The message waits here, outside the pool, so that it can go in within the change that makes room.
// It joins its queue at once, even behind a publish, so that it can always be refused or withdrawn.
fn SharedBroker.offer(
  edit self,
  name: Str,
  take message: Message,
  fallback: Fallback,
  wait: Duration,
  take sender: Sender?,
  socket: net.ConnId?,
) -> Ticket {
  id = @queues.next_id()
  now = Clock.monotonic()
  deadline = now + wait
  if sender is some(reader) and @is_evicted(reader.topic, reader.id) {
    @queues.conclude(id, :sender_evicted)
  } else {
    arrival = @lines.next_arrival()
    @queues.add(name, Offer { id, arrival, message, fallback, deadline, sender, socket }, now)

    // The clock is only read again after this, or an offer with no time to wait would be late.
    if @advance_once(name, now) { @advance_offers(name) }
  }

  Ticket { topic: name, id, deadline }
}

fn SharedBroker.outcome(self, id: OfferId) -> Outcome? { @queues.outcome(id) }

fn SharedBroker.revisit(edit self, name: Str, id: OfferId, deadline: MonotonicTime) {
  if @queues.needs_turn(name, id, deadline) { @advance_offers(name) }
}

fn SharedBroker.withdraw(edit self, name: Str, id: OfferId) {
  if @queues.withdraw(name, id) { @advance_offers(name) }
}

// Every change ends here, so that no offer is left waiting that needn't be.
fn SharedBroker.advance_offers(edit self, name: Str) {
  while @advance_once(name, Clock.monotonic()) {}
  while @queues.pop_disturbed() is some(other) {
    while @advance_once(other, Clock.monotonic()) {}
  }
}

// Returns false if all of the topic's offers have to go on waiting.
fn SharedBroker.advance_once(edit self, name: Str, now: MonotonicTime) -> Bool {
  match @queues.take_turn(name, @broker, @lines, @asking, now) {
    :unchanged => return false
    :shortened => {}
    :due(offer) => {
      receipt = @broker.admit(name, offer.message)
      @queues.conclude(offer.id, :admitted(receipt))
      @handle_new_message(name, receipt.readers)
    }
  }

  true
}
