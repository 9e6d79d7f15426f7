// Keeps each offer from its arrival until its sender has its outcome, and acts on what offers.stet
// decides. An offer is either waiting in its topic's queue, or has left just its outcome.
import net
import server/listener
import ./broker { Broker, Receipt }
import ./lines { Arrival, Lines, overruns }
import ./offers { Offer, OfferId }
import ./pages { pages_for }
import ./topic { Reader, ReaderId }
import ./wakeups { on_obstacle_gone, on_offer }

pub type Outcome = admitted(Receipt) | refused(short: Size) | sender_evicted | sender_reset

// What came of one look at a queue. An offer that's due has left it, and the caller has to put its
// message in and conclude it.
pub type Turn = unchanged | shortened | due(Offer)

// A message that's due to be forced is held back while it would overrun a reader that's asking.
type Queue { offers: List<Offer> = [], held_back: OfferId? = none, decided_at: MonotonicTime }

pub type Queues {
  by_topic: Map<Text, Queue> = Map(),  // A topic is only here while it has waiting offers.
  outcomes: Map<OfferId, Outcome> = Map(),  // Each is kept until its offer is withdrawn.
  disturbed: List<Text> = [],  // the topics that need a look, since an eviction took an offer
  last_id: OfferId = 0,
}

pub fn Queues.new() -> Queues { Queues {} }

pub fn Queues.is_empty(self) -> Bool { @by_topic.is_empty() and @outcomes.is_empty() }

pub fn Queues.outcome(self, id: OfferId) -> Outcome? { @outcomes.get(id) }

pub fn Queues.held_back(self, name: Str) -> OfferId? { (try @by_topic.get(name)).held_back }

pub fn Queues.has_offer_after(self, name: Str, arrival: Arrival) -> Bool {
  @by_topic.get(name)?.offers.last()?.arrival is some(newest) and arrival.is_before(newest)
}

// Whether the offer is held back, or its time has run out since its queue's last turn.
pub fn Queues.needs_turn(self, name: Str, id: OfferId, deadline: MonotonicTime) -> Bool {
  queue = @by_topic.get(name) else return false
  queue.held_back == id or queue.decided_at < deadline <= Clock.monotonic()
}

pub fn Queues.next_id(edit self) -> OfferId {
  @last_id += 1
  @last_id
}

pub fn Queues.add(edit self, name: Str, take offer: Offer, now: MonotonicTime) {
  @by_topic.get_or_insert(name, Queue { decided_at: now }).offers.push(offer)
}

// Makes one decision about the topic's offers.
pub fn Queues.take_turn(
  edit self,
  name: Str,
  broker: Broker,
  lines: Lines,
  asking: Set<ReaderId>,
  now: MonotonicTime,
) -> Turn {
  edit queue = @by_topic.get(name) else return :unchanged
  queue.held_back = none
  queue.decided_at = now

  // A shutdown dismisses the readers, which mustn't be taken for room.
  if listener.is_draining() { return :unchanged }

  // An offer can't pass a publish, or a stream of them could take all of the room that it needs.
  eligible = if lines.first(name) is some(first) {
    queue.offers.count(offer => offer.arrival.is_before(first))
  } else {
    queue.offers.size
  }

  match offers.decide(queue.offers, eligible, broker.readers(name), now) {
    :wait => :unchanged
    :refuse(ids) => {
      for id in ids { @refuse(name, id, broker) }
      :shortened
    }
    :admit(at) => {
      id = queue.offers[at].id
      if overruns(broker.readers(name), asking, pages_for(queue.offers[at].message)) {
        queue.held_back = id
        return :unchanged
      }

      @release(name, id)
    }
  }
}

fn Queues.refuse(edit self, name: Str, id: OfferId, broker: Broker) {
  offer = @remove(name, id) else panic("the offer is in its queue")
  @conclude(id, :refused(broker.short_count(name, pages_for(offer.message))))
}

// Looks for a reset first, since the sender's own task may not have had a chance to notice.
fn Queues.release(edit self, name: Str, id: OfferId) -> Turn {
  offer = @remove(name, id) else panic("the offer is in its queue")
  if offer.socket is some(socket) and Net.peek(socket) is :broken {
    @conclude(id, :sender_reset)
    return :shortened
  }

  :due(offer)
}

pub fn Queues.conclude(edit self, id: OfferId, outcome: Outcome) {
  @outcomes[id] = outcome
  on_offer(id).wake_all()
}

// Forgets the offer, and returns whether it was still waiting.
pub fn Queues.withdraw(edit self, name: Str, id: OfferId) -> Bool {
  @outcomes.swap_remove(id)
  @remove(name, id) is not none
}

// Ends the offers, to any topic, of senders that read this one and aren't among those `remaining`.
pub fn Queues.drop_evicted(edit self, name: Str, remaining: [Reader]) {
  remaining_ids = Set.of(remaining.map(reader => reader.id))
  var orphans = List<(Text, OfferId)>()
  for target, queue in @by_topic {
    for offer in queue.offers {
      if offer.sender is some(sender)
          and sender.topic == name
          and not remaining_ids.has(sender.id) {
        orphans.push((target, offer.id))
      }
    }
  }

  for (target, id) in take orphans {
    _ = @remove(target, id)
    @conclude(id, :sender_evicted)
    @disturbed.push(target)
  }
}

pub fn Queues.pop_disturbed(edit self) -> Text? { @disturbed.pop() }

fn Queues.remove(edit self, name: Str, id: OfferId) -> Offer? {
  edit queue = try @by_topic.get(name)
  offer = queue.offers.remove(try queue.offers.find_where(each => each.id == id))
  queue.offers.shrink_to_fit()  // A queue mustn't keep the room for a crowd that has gone.
  if queue.offers.is_empty() { _ = @by_topic.swap_remove(name) }
  on_obstacle_gone(name).wake_all()
  offer
}
