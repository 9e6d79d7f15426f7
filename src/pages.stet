// The memory that holds messages. Every page is allocated at the start, and from then on it moves
// between the pool and a log. A page can't be copied, so it's only ever in one place.

pub const page_size = 4096
pub const max_message_pages = 16
pub const max_message_size = max_message_pages * page_size

pub type Message = List<u8> where it.size <= max_message_size
pub type MessagePages = Int where 1 <= it <= max_message_pages

unique type Page {
  bytes: List<u8>,
  to_message_end: MessagePages = 1,  // counts this page and the message's later ones
}

// Even an empty message takes a page, since keeping it isn't free.
pub fn pages_for(message: Message) -> MessagePages {
  claim message.size <= result * page_size
  claim result == 1 or (result - 1) * page_size < message.size

  max(message.size.ceil_div(page_size), 1)
}

// The pages that hold no message.
pub type Pool { free: List<Page> }

pub fn Pool.new(size: Size) -> Pool {
  claim result.size() == size

  Pool { free: List.filled_by(size, _ => Page { bytes: List.filled(page_size, u8(0)) }) }
}

pub fn Pool.size(self) -> Size { @free.size }

// Messages in the order they were published. A reader has always yet to read the newest ones, so
// its place in the log is just its backlog: a number of pages, counted back from the end.
pub type Log { pages: Deque<Page> = Deque(), peak_size: Size = 0 }
  claim every at, page in @pages.items() { at + page.to_message_end <= @pages.size }

pub fn Log.new() -> Log {
  claim result.size() == 0

  Log {}
}

pub fn Log.size(self) -> Size { @pages.size }

pub fn Log.append(edit self, edit pool: Pool, message: Message) {
  require pages_for(message) <= pool.size()
  claim @size() == (old self).size() + pages_for(message)
  claim pool.size() == (old pool).size() - pages_for(message)

  count = pages_for(message)
  spec end = @pages.size + count
  for index in 0..count {
    invariant @pages.size == end - count + index
    invariant pool.free.size == (old pool).size() - index
    invariant every at, page in @pages.items() { at + page.to_message_end <= end }

    var free = pool.free.pop() else panic("the pool has room for the message")
    start = index * page_size
    free.bytes.clear()
    free.bytes.extend(message[start..min(start + page_size, message.size)])
    free.to_message_end = count - index
    @pages.push_back(free)
  }

  @peak_size = max(@peak_size, @pages.size)
}

// Returns the size of the oldest message in a backlog.
pub fn Log.oldest_pages(self, backlog: Int) -> MessagePages {
  require 1 <= backlog <= @size()
  claim result <= backlog

  @pages[@pages.size - backlog].to_message_end
}

// Returns a copy of the oldest message in a backlog.
pub fn Log.oldest(self, backlog: Int) -> List<u8> {
  require 1 <= backlog <= @size()

  start = @pages.size - backlog
  var message = List<u8>()
  for at in start..start + @oldest_pages(backlog) { message.extend(@pages[at].bytes) }
  message
}

// Gives every page but those of this backlog back to the pool.
pub fn Log.keep_only(edit self, edit pool: Pool, backlog: Int) {
  require 0 <= backlog <= @size()
  claim @size() == backlog
  claim pool.size() + @size() == (old pool).size() + (old self).size()

  for freed in 0..@pages.size - backlog {
    invariant identical(@pages.items(), (old self).pages.items()[freed..])

    pool.free.push(@pages.pop_front() else panic("the log is longer than the backlog"))
  }

  // Otherwise every topic could keep the room for the longest log that it ever had, at no charge.
  if @pages.size < @peak_size / 4 {
    @pages.shrink_to_fit()
    @peak_size = @pages.size
  }
}
