// The publishes that are waiting for the broker to answer readers that have asked. They wait in
// line, so that a flood can't take all of the room as it's made.
import ./pages { MessagePages }
import ./topic { Reader, ReaderId }

// Publishes and offers are numbered together, since an offer may not pass an earlier publish.
pub data Arrival { number: Int }

pub fn Arrival.is_before(self, other: Arrival) -> Bool { @number < other.number }

pub type Lines {
  by_topic: Map<Text, List<Arrival>> = Map(),  // A topic is only here while it has a line.
  arrival_count: Int = 0,
}

pub fn Lines.new() -> Lines { Lines {} }

pub fn Lines.is_empty(self) -> Bool { @by_topic.is_empty() }

pub fn Lines.next_arrival(edit self) -> Arrival {
  @arrival_count += 1
  Arrival { number: @arrival_count }
}

pub fn Lines.join(edit self, name: Str) -> Arrival {
  arrival = @next_arrival()
  @by_topic.get_or_insert(name, []).push(arrival)
  arrival
}

pub fn Lines.first(self, name: Str) -> Arrival? { @by_topic.get(name)?.first() }

// Returns the publish that's now first.
pub fn Lines.leave(edit self, name: Str, arrival: Arrival) -> Arrival? {
  edit line = try @by_topic.get(name)
  line.retain(other => other != arrival)
  if not line.is_empty() { return line[0] }
  _ = @by_topic.swap_remove(name)
  none
}

// Whether a message would take a reader past its allowance while it's asking for an earlier one.
pub fn overruns(readers: [Reader], asking: Set<ReaderId>, pages: MessagePages) -> Bool {
  readers.any(reader => {
    0 < reader.backlog <= reader.allowance and reader.is_short(pages) and asking.has(reader.id)
  })
}
