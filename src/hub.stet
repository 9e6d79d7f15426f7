// Shares the broker among the connections, wakes the ones that a change affects, and keeps the
// offers that are waiting for room.
import net
import tasks
import server/listener
import ./broker { Broker, Receipt, Refusal, Report, Request }
import ./lines { Arrival, Lines, overruns }
import ./offers { Fallback, Offer, OfferId, Sender }
import ./pages { Message, MessagePages, pages_for }
import ./topic { Delivery, Origin, Policy, ReaderId }
import ./wakeups { on_eviction, on_message, on_obstacle_gone, on_offer, on_turn }

// The broker is edited in place, since a draft of it would be a second copy of the messages.
pub shared port Hub = SharedBroker {
  subscribe,
  resize,
  leave,
  line_up,
  is_first,
  must_wait,
  leave_line,
  publish,
  ask,
  next,
  report,
  is_evicted,
  has_news,
  offer,
  revisit,
  outcome,
  withdraw,
}

pub type SharedBroker {
  broker: Broker,
  asking: Set<ReaderId> = Set(),  // the readers with a `next` that has yet to be answered
  lines: Lines = Lines(),
  queues: Map<Text, Queue> = Map(),  // each topic's waiting offers, while it has any
  shortened: List<Text> = [],  // the topics whose queues have lost an offer to an eviction
  outcomes: Map<OfferId, Outcome> = Map(),  // each is kept until its ticket is dropped
  sockets: Map<OfferId, net.ConnId> = Map(),  // each offer's connection, kept likewise
  last_offer: OfferId = 0,
}

// A message that's due to be forced is held back while it would overrun a reader that's asking.
type Queue { offers: List<Offer> = [], held_back: OfferId? = none, decided_at: MonotonicTime }

pub type Outcome = admitted(Receipt) | refused(short: Size) | sender_evicted | sender_reset

// However a connection ends, its Ticket is dropped, which withdraws an offer that's still waiting.
pub unique type Ticket { topic: Text, id: OfferId, deadline: MonotonicTime }
  cleanup Hub.withdraw(topic, id)

// A publish's place in its topic's line.
unique type Place { topic: Text, arrival: Arrival } cleanup Hub.leave_line(topic, arrival)

pub fn SharedBroker.new(take broker: Broker) -> SharedBroker { SharedBroker { broker } }

// Publishes a message, but first lets any reader that it would overrun take the ones that it has
// asked for.
pub fn publish_in_turn(name: Str, message: Message) -> Size fails tasks.CancelReason {
  place = Hub.line_up(name)
  can_go = on_turn(place.arrival).wait_until(() => Hub.is_first(name, place.arrival))
    and on_obstacle_gone(name).wait_until(() => not Hub.must_wait(name, pages_for(message)))
  if not can_go { fail_canceled() }
  Hub.publish(name, message)
}

pub fn Ticket.outcome(self) -> Outcome? { Hub.outcome(@id) }

// Gives the offer any attention that it needs, and waits up to `timeout` for it to need more. The
// hub settles offers by itself, except that it has no timer and can't wait for a reader's answer.
pub fn Ticket.attend(self, timeout: Duration) fails tasks.CancelReason {
  time_left = @deadline - Clock.monotonic()
  Hub.revisit(@topic, @id, @deadline)
  if @outcome() is not none { return }
  _ = on_offer(@id).wait(if time_left > 0s { min(time_left, timeout) } else { timeout })
  if tasks.is_canceled() { fail_canceled() }
}

fn fail_canceled() -> never {
  fail tasks.cancel_reason() else panic("only a cancel ends a wait with no timeout")
}

fn SharedBroker.subscribe(
  edit self,
  name: Str,
  origin: Origin,
  allowance: Request,
  policy: Policy,
) -> ReaderId fails Refusal {
  id = @broker.subscribe(name, origin, allowance, policy)
  @settle_offers(name)
  id
}

// Returns false if the reader had already been disconnected.
fn SharedBroker.resize(edit self, name: Str, id: ReaderId, allowance: Request) -> Bool
    fails Refusal {
  was_there = @broker.resize(name, id, allowance)
  @settle_offers(name)
  was_there
}

fn SharedBroker.leave(edit self, name: Str, id: ReaderId) {
  others = @broker.reader_count(name) - 1
  @broker.leave(name, id)
  @stop_asking(name, id)
  @handle_evictions(name, others)
  @settle_offers(name)
}

fn SharedBroker.line_up(edit self, name: Str) -> Place {
  Place { topic: name, arrival: @lines.join(name) }
}

fn SharedBroker.is_first(self, name: Str, arrival: Arrival) -> Bool {
  @lines.first(name) == arrival
}

// An offer that's held back came before every publish in the line, which mustn't take its room.
fn SharedBroker.must_wait(self, name: Str, pages: MessagePages) -> Bool {
  @held_back(name) is not none or overruns(@broker.readers(name), @asking, pages)
}

fn SharedBroker.leave_line(edit self, name: Str, arrival: Arrival) {
  if @lines.leave(name, arrival) is some(first) { on_turn(first).wake_all() }

  // Only a later offer can have been waiting for this publish. With none, a pass would be wasted.
  if @queues.get(name)?.offers.last()?.arrival is some(newest) and arrival.is_before(newest) {
    @settle_offers(name)
  }
}

fn SharedBroker.publish(edit self, name: Str, message: Message) -> Size {
  reader_count = @broker.publish(name, message)
  on_message(name).wake_all()
  @handle_evictions(name, reader_count)
  @settle_offers(name)
  reader_count
}

// Publishers may wait for this reader until it calls `next` or `leave`. So until then, its task
// mustn't wait for its client to read or write.
fn SharedBroker.ask(edit self, id: ReaderId) { @asking.add(id) }

fn SharedBroker.next(edit self, name: Str, id: ReaderId) -> Delivery? {
  reader_count = @broker.reader_count(name)
  delivery = @broker.next(name, id)
  @handle_evictions(name, reader_count)

  // The reader still counts as asking here, since it may have sent another `next` after this one.
  @settle_offers(name)
  @stop_asking(name, id)
  delivery
}

fn SharedBroker.report(self) -> Report { @broker.report() }

fn SharedBroker.is_evicted(self, name: Str, id: ReaderId) -> Bool {
  @broker.reader(name, id) is none
}

// Whether `next` has anything to tell this reader: a message, a loss or its eviction.
fn SharedBroker.has_news(self, name: Str, id: ReaderId) -> Bool {
  reader = @broker.reader(name, id) else return true
  reader.backlog > 0 or reader.lost > 0
}

fn SharedBroker.stop_asking(edit self, name: Str, id: ReaderId) {
  @asking.swap_remove(id)
  on_obstacle_gone(name).wake_all()
  if @held_back(name) is some(offer) { on_offer(offer).wake_all() }
}

// Tells the readers that a change has disconnected, and withdraws their offers to any topic.
fn SharedBroker.handle_evictions(edit self, name: Str, expected_readers: Int) {
  if @broker.reader_count(name) >= expected_readers { return }
  on_eviction(name).wake_all()

  left = Set.of(@broker.readers(name).map(reader => reader.id))
  var orphans = List<(Text, OfferId)>()
  for target, queue in @queues {
    for offer in queue.offers {
      if offer.sender is some(sender) and sender.topic == name and not left.has(sender.id) {
        orphans.push((target, offer.id))
      }
    }
  }

  for (target, id) in take orphans {
    _ = @take_offer(target, id)
    @announce(id, :sender_evicted)
    @shortened.push(target)
  }
}

// The message waits here, outside the pool, so that it can go in within the change that makes room.
// It joins its queue at once, even behind a publish, so that it can always be refused or withdrawn.
fn SharedBroker.offer(
  edit self,
  name: Str,
  take message: Message,
  fallback: Fallback,
  wait: Duration,
  take sender: Sender?,
  socket: net.ConnId?,
) -> Ticket {
  @last_offer += 1
  id = @last_offer
  now = Clock.monotonic()
  deadline = now + wait
  if socket is some(source) { @sockets[id] = source }
  if sender is some(reader) and @is_evicted(reader.topic, reader.id) {
    @announce(id, :sender_evicted)
  } else {
    @queues.get_or_insert(name, Queue { decided_at: now }).offers
      .push(Offer { id, arrival: @lines.next_arrival(), message, fallback, deadline, sender })

    // The clock is only read again after this, or an offer with no time to wait would be late.
    if @settle_some(name, now) { @settle_offers(name) }
  }

  Ticket { topic: name, id, deadline }
}

fn SharedBroker.outcome(self, id: OfferId) -> Outcome? { @outcomes.get(id) }

fn SharedBroker.held_back(self, name: Str) -> OfferId? { (try @queues.get(name)).held_back }

// Settles the queue again, if the offer is held back or its time has run out since the last time.
fn SharedBroker.revisit(edit self, name: Str, id: OfferId, deadline: MonotonicTime) {
  queue = @queues.get(name) else return
  if queue.held_back == id or queue.decided_at < deadline <= Clock.monotonic() {
    @settle_offers(name)
  }
}

fn SharedBroker.withdraw(edit self, name: Str, id: OfferId) {
  @outcomes.swap_remove(id)
  @sockets.swap_remove(id)
  if @take_offer(name, id) is not none { @settle_offers(name) }
}

// Every change ends here, so that no offer is left waiting that needn't be.
fn SharedBroker.settle_offers(edit self, name: Str) {
  while @settle_some(name, Clock.monotonic()) {}
  while @shortened.pop() is some(other) {
    while @settle_some(other, Clock.monotonic()) {}
  }
}

// Returns false if there's no offer to settle yet.
fn SharedBroker.settle_some(edit self, name: Str, now: MonotonicTime) -> Bool {
  edit queue = @queues.get(name) else return false
  queue.held_back = none
  queue.decided_at = now

  // A shutdown dismisses the readers, which mustn't be taken for room.
  if listener.is_draining() { return false }

  // An offer can't pass a publish, or a stream of them could take all of the room that it needs.
  eligible = if @lines.first(name) is some(first) {
    queue.offers.count(offer => offer.arrival.is_before(first))
  } else {
    queue.offers.size
  }

  match offers.decide(queue.offers, eligible, @broker.readers(name), now) {
    :wait => return false
    :refuse(ids) => for id in ids { @refuse(name, id) }
    :admit(at) => {
      id = queue.offers[at].id
      if overruns(@broker.readers(name), @asking, pages_for(queue.offers[at].message)) {
        queue.held_back = id
        return false
      }

      @admit(name, id)
    }
  }

  true
}

fn SharedBroker.admit(edit self, name: Str, id: OfferId) {
  offer = @take_offer(name, id) else panic("the offer is in its queue")

  // The sender's own task may not have had a chance to notice.
  if @sockets.get(id) is some(socket) and Net.peek(socket) is :broken {
    return @announce(id, :sender_reset)
  }

  receipt = @broker.admit(name, offer.message)
  @announce(id, :admitted(receipt))
  on_message(name).wake_all()
  @handle_evictions(name, receipt.readers)
}

fn SharedBroker.refuse(edit self, name: Str, id: OfferId) {
  offer = @take_offer(name, id) else panic("the offer is in its queue")
  @announce(id, :refused(@broker.short_count(name, pages_for(offer.message))))
}

fn SharedBroker.take_offer(edit self, name: Str, id: OfferId) -> Offer? {
  edit queue = try @queues.get(name)
  offer = queue.offers.remove(try queue.offers.find_where(each => each.id == id))
  queue.offers.shrink_to_fit()  // A queue mustn't keep the room for a crowd that has gone.
  if queue.offers.is_empty() { _ = @queues.swap_remove(name) }
  on_obstacle_gone(name).wake_all()
  offer
}

fn SharedBroker.announce(edit self, id: OfferId, outcome: Outcome) {
  @outcomes[id] = outcome
  on_offer(id).wake_all()
}
