// The memory that holds messages. Every page is allocated at the start, and from then on it moves
// between the pool and a log. A page can't be copied, so it's only ever in one place.
import ./message_lists { is_whole, newest, pages_in, total_pages }

pub const page_size = 4096
pub const max_message_pages = 16
pub const max_message_size = max_message_pages * page_size

pub type Message = List<u8> where it.size <= max_message_size
pub type MessagePages = Int where 1 <= it <= max_message_pages

unique type Page {
  bytes: List<u8>,
  to_message_end: MessagePages = 1,  // counts this page and the message's later ones
}
  // Otherwise a count of pages would say nothing about memory.
  claim @bytes.size <= page_size

// Even an empty message takes a page, since keeping it isn't free.
pub fn pages_for(message: Message) -> MessagePages {
  claim message.size <= result * page_size
  claim result == 1 or (result - 1) * page_size < message.size
  claim result == pages_in(message)

  max(message.size.ceil_div(page_size), 1)
}

// The pages that hold no message.
pub type Pool { free: List<Page> }

pub fn Pool.new(size: Size) -> Pool {
  claim result.size() == size

  Pool { free: List.filled_by(size, _ => Page { bytes: List.filled(page_size, u8(0)) }) }
}

pub fn Pool.size(self) -> Size { @free.size }

// Messages in the order they were published. A reader has always yet to read the newest ones, so
// its place in the log is just its backlog: a number of pages, counted back from the end.
pub type Log {
  pages: Deque<Page> = Deque(),
  peak_size: Size = 0,
  pub readonly messages: ProofOnly<List<List<u8>>> = proof_only([]),
}
  claim every at, page in @pages.items() { at + page.to_message_end <= @pages.size }
  claim stores(@pages.items(), @messages)

spec fn bytes_in(pages: [Page]) -> [u8] { pages.flat_map(page => page.bytes) }

// Whether the pages hold these messages, one after another, and nothing else.
spec fn stores(pages: [Page], messages: [List<u8>]) -> Bool {
  claim if result { pages.size == total_pages(messages) }
  decreases messages.size

  oldest = messages.first() else return pages.is_empty()
  count = pages_in(oldest)
  count <= pages.size
    and pages[0].to_message_end == count
    and bytes_in(pages[..count]) == oldest
    and stores(pages[count..], messages[1..])
}

proof fn stores_one_more(pages: [Page], messages: [List<u8>], added: [Page], message: List<u8>) {
  require stores(pages, messages), stores(added, [message])
  claim stores(pages + added, messages + [message])
  decreases messages.size

  if messages.first() is some(oldest) {
    count = pages_in(oldest)
    stores_one_more(pages[count..], messages[1..], added, message)
  }
}

proof fn stores_backlog(pages: [Page], messages: [List<u8>], backlog: Int) {
  require stores(pages, messages), is_whole(messages, backlog)
  claim backlog <= pages.size and stores(pages[pages.size - backlog..], newest(messages, backlog))
  decreases messages.size

  if total_pages(messages) > backlog {
    rest = pages[pages_in(messages[0])..]
    stores_backlog(rest, messages[1..], backlog)
  }
}

pub fn Log.new() -> Log {
  claim result.size() == 0 and result.messages.is_empty()

  Log {}
}

pub fn Log.size(self) -> Size {
  claim result == total_pages(@messages)

  @pages.size
}

pub fn Log.append(edit self, edit pool: Pool, message: Message) {
  require pages_for(message) <= pool.size()
  claim @size() == (old self).size() + pages_for(message)
  claim pool.size() == (old pool).size() - pages_for(message)
  claim @messages == old @messages + [message]

  count = pages_for(message)
  spec before = @pages.items()
  spec end = before.size + count
  for index in 0..count {
    invariant @pages.size == end - count + index
    invariant pool.free.size == (old pool).size() - index
    invariant every at, page in @pages.items() { at + page.to_message_end <= end }
    invariant identical(@pages.items()[..before.size], before)
    invariant index == 0 or @pages[before.size].to_message_end == count
    invariant bytes_in(@pages.items()[before.size..])
      == message[..min(index * page_size, message.size)]

    var free = pool.free.pop() else panic("the pool has room for the message")
    start = index * page_size
    free.bytes.clear()
    free.bytes.extend(message[start..min(start + page_size, message.size)])
    free.to_message_end = count - index
    @pages.push_back(free)
  }

  proof {
    added = @pages.items()[before.size..]
    stores_one_more(before, @messages, added, message)
    prove identical(@pages.items(), before + added)
  }

  @messages = proof_only(@messages + [message])
  @peak_size = max(@peak_size, @pages.size)
}

// Returns the size of the oldest message in a backlog.
pub fn Log.oldest_pages(self, backlog: Int) -> MessagePages {
  require 1 <= backlog <= @size()
  proved require is_whole(@messages, backlog)
  claim result <= backlog
  claim newest(@messages, backlog).size >= 1 and result == pages_in(newest(@messages, backlog)[0])
  claim is_whole(@messages, backlog - result)
  claim newest(@messages, backlog - result) == newest(@messages, backlog)[1..]

  proof {
    stores_backlog(@pages.items(), @messages, backlog)
    message_lists.newest_without_oldest(@messages, backlog)
  }

  @pages[@pages.size - backlog].to_message_end
}

// Returns a copy of the oldest message in a backlog.
pub fn Log.oldest(self, backlog: Int) -> List<u8> {
  require 1 <= backlog <= @size()
  proved require is_whole(@messages, backlog)
  claim newest(@messages, backlog).first() == result

  proof stores_backlog(@pages.items(), @messages, backlog)
  start = @pages.size - backlog
  var message = List<u8>()
  for at in start..start + @oldest_pages(backlog) {
    invariant message == bytes_in(@pages.items()[start..at])

    message.extend(@pages[at].bytes)
  }

  message
}

// Gives every page but those of this backlog back to the pool.
pub fn Log.keep_only(edit self, edit pool: Pool, backlog: Int) {
  require 0 <= backlog <= @size()
  proved require is_whole(@messages, backlog)
  claim @size() == backlog and @messages == newest(old @messages, backlog)
  claim pool.size() + @size() == (old pool).size() + (old self).size()

  proof stores_backlog(@pages.items(), @messages, backlog)
  @messages = proof_only(newest(@messages, backlog))
  for freed in 0..@pages.size - backlog {
    invariant identical(@pages.items(), (old self).pages.items()[freed..])

    pool.free.push(@pages.pop_front() else panic("the log is longer than the backlog"))
  }

  // Otherwise every topic could keep the room for the longest log that it ever had, at no charge.
  if @pages.size < @peak_size / 4 {
    @pages.shrink_to_fit()
    @peak_size = @pages.size
  }
}
