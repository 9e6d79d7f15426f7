// What a connection's task can wait for. The hub wakes each of these as it changes.
import tasks
import ./lines { Arrival }
import ./offers { OfferId }

const published = tasks.Notify.new()
const evicted = tasks.Notify.new()
const line_moved = tasks.Notify.new()
const obstacle_gone = tasks.Notify.new()
const offer_changed = tasks.Notify.new()

// Woken when the topic gets a message.
pub fn on_message(name: Str) -> tasks.Notify { published.derive_from_text(name) }

// Woken when one of the topic's readers is disconnected because it can't pay.
pub fn on_eviction(name: Str) -> tasks.Notify { evicted.derive_from_text(name) }

// Woken when the publish is first in its line.
pub fn on_turn(publish: Arrival) -> tasks.Notify { line_moved.derive(publish.number) }

// Woken when something that the topic's first publish may be waiting for has gone: a reader has
// stopped asking, or an offer has left its queue.
pub fn on_obstacle_gone(name: Str) -> tasks.Notify { obstacle_gone.derive_from_text(name) }

// Woken when the offer has its outcome, or when it's held back and a reader has stopped asking.
pub fn on_offer(id: OfferId) -> tasks.Notify { offer_changed.derive(id) }
