// Lists of messages, oldest first, as the claims speak of them. Nothing here runs.
import ./pages { page_size }

pub spec fn pages_in(message: [u8]) -> Int {
  claim result >= 1

  max((message.size + page_size - 1) / page_size, 1)
}

pub spec fn total_pages(messages: [List<u8>]) -> Int {
  claim result >= messages.size

  messages.sum(message => pages_in(message))
}

// As many of the newest messages as fit in a backlog.
pub spec fn newest(messages: [List<u8>], backlog: Int) -> [List<u8>] {
  claim result.size <= messages.size and result == messages[messages.size - result.size..]
  claim total_pages(result) <= max(backlog, 0)

  if messages.is_empty() or total_pages(messages) <= backlog { return messages }
  newest(messages[1..], backlog)
}

// Whether a backlog begins at the start of a message.
pub spec fn is_whole(messages: [List<u8>], backlog: Int) -> Bool {
  total_pages(newest(messages, backlog)) == backlog
}

pub proof fn newest_of_newest(messages: [List<u8>], longer: Int, shorter: Int) {
  require shorter <= longer
  claim newest(newest(messages, longer), shorter) == newest(messages, shorter)
  decreases messages.size

  if not messages.is_empty() { newest_of_newest(messages[1..], longer, shorter) }
}

pub proof fn newest_after_append(messages: [List<u8>], message: List<u8>, backlog: Int) {
  require backlog >= 0
  claim newest(messages + [message], backlog + pages_in(message))
    == newest(messages, backlog) + [message]
  decreases messages.size

  if not messages.is_empty() { newest_after_append(messages[1..], message, backlog) }
}

pub proof fn newest_without_oldest(messages: [List<u8>], backlog: Int) {
  spec unread = newest(messages, backlog)

  require backlog >= 1, is_whole(messages, backlog)

  claim unread.size >= 1 and total_pages(unread[1..]) == backlog - pages_in(unread[0])
  claim newest(messages, backlog - pages_in(unread[0])) == unread[1..]
}
