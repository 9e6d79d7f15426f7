// Says who may lose what, in terms of the messages that each reader has yet to read. It knows
// nothing of logs, bills or rounds. Nothing here runs: the topic and the broker are proved against
// it.
import ./message_lists { total_pages }
import ./shares { can_pay, holders, share }
import ./topic { Origin, Policy, ReaderId }

part proofs/fairness

// All that a reader has: its terms, its unread messages, and how many it lost just before those.
pub spec data Inbox {
  id: ReaderId,
  origin: Origin,
  allowance: Int,
  policy: Policy,
  messages: List<List<u8>> = [],
  lost: Int = 0,
}

pub spec fn backlogs_of(inboxes: [Inbox]) -> [Int] {
  inboxes.map(inbox => total_pages(inbox.messages))
}

// Whether these readers could all pay, if they were the only ones.
pub spec fn is_affordable(inboxes: [Inbox]) -> Bool {
  inboxes.all_distinct(inbox => inbox.id) and every inbox in inboxes {
    can_pay(backlogs_of(inboxes), total_pages(inbox.messages), inbox.allowance)
  }
}

// Whether this is the same reader as `before`, with the same messages. If it chose to drop them,
// its oldest may be missing, and then each is counted as lost.
pub spec fn Inbox.is_left_of(self, before: Inbox) -> Bool {
  dropped = @lost - before.lost
  0 <= dropped <= before.messages.size
    and (dropped == 0 or before.policy is :drop)
    and self == Inbox { ..before, messages: before.messages[dropped..], lost: @lost }
}

// Whether `after` is what's left of `before` once some readers have gone, or have dropped messages.
pub spec fn is_within(after: [Inbox], before: [Inbox]) -> Bool {
  every inbox in after {
    any earlier in before { inbox.is_left_of(earlier) }
  }
}

// Whether no reader has lost anything that it could have kept, under any choice of losses that
// leaves everyone able to pay.
pub spec fn loses_only_what_it_must(before: [Inbox], after: [Inbox]) -> Bool {
  opaque

  is_within(after, before) and every other: List<Inbox> {
    if is_within(other, before) and is_affordable(other) { is_within(other, after) }
  }
}

// The rule for every change to a topic. `wanted` is what its readers would have if memory were
// free.
pub spec fn is_settled(wanted: [Inbox], actual: [Inbox]) -> Bool {
  is_affordable(actual) and loses_only_what_it_must(wanted, actual)
}

// What the readers would have after each kind of change, if memory were free.

pub spec fn after_publish(inboxes: [Inbox], message: List<u8>) -> [Inbox] {
  inboxes.map(inbox => Inbox { ..inbox, messages: inbox.messages + [message] })
}

pub spec fn after_read(inboxes: [Inbox], id: ReaderId) -> [Inbox] {
  inboxes.map(inbox => if inbox.id == id {
    Inbox { ..inbox, messages: inbox.messages[min(1, inbox.messages.size)..], lost: 0 }
  } else {
    inbox
  })
}

pub spec fn after_resize(inboxes: [Inbox], id: ReaderId, allowance: Int) -> [Inbox] {
  inboxes.map(inbox => if inbox.id == id { Inbox { ..inbox, allowance } } else { inbox })
}

pub spec fn after_leave(inboxes: [Inbox], id: ReaderId) -> [Inbox] {
  inboxes.filter(inbox => inbox.id != id)
}

// What follows for a reader.

pub proof fn nothing_is_lost_if_all_can_pay(wanted: List<Inbox>, actual: [Inbox]) {
  require is_settled(wanted, actual), is_affordable(wanted), wanted.size <= 1 << 48
  claim every inbox in wanted { actual.has(inbox) }
}

pub proof fn keeps_what_it_could_pay_alone(wanted: [Inbox], actual: [Inbox], inbox: Inbox) {
  require is_settled(wanted, actual), wanted.all_distinct(each => each.id), wanted.has(inbox)
  require total_pages(inbox.messages) <= inbox.allowance
  claim actual.has(inbox)

  keeps_affordable(wanted, actual, [inbox])
}

pub proof fn stays_if_it_chose_to_drop(wanted: [Inbox], actual: [Inbox], inbox: Inbox) {
  require is_settled(wanted, actual), wanted.has(inbox), inbox.policy is :drop, inbox.allowance >= 0
  claim any kept in actual { kept.id == inbox.id }

  emptied = Inbox { ..inbox, messages: [], lost: inbox.lost + inbox.messages.size }
  keeps_affordable(wanted, actual, [emptied])
}
