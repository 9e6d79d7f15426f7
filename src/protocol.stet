// Reads the lines that clients send, and writes the replies. README.md describes the protocol.
import ./billing { parts_per_page }
import ./broker { Charge, Report, Request }
import ./offers { Fallback }
import ./pages { page_size }
import ./topic { Delivery, Policy }

pub const max_line_size = 256
const max_topic_size = 128

type WaitMs = Int where 0 <= it <= 60_000

// Names are shown to other clients, so they can't hold spaces or control characters.
pub type TopicName = Text
  where 1 <= it.size <= max_topic_size and it.bytes.all(byte => byte is '!'..='~')

pub type Command =
  | subscribe(topic: TopicName, allowance: Request, policy: Policy)
  | resize(allowance: Request)
  | publish(topic: TopicName, size: Size)
  | offer(topic: TopicName, size: Size, wait: Duration, fallback: Fallback)
  | next(wait: Duration)
  | stats

pub fn parse_command(line: [u8]) -> Command? {
  match (try line.utf8()).words().list() {
    ["subscribe", topic, pages, policy] =>
      :subscribe(try TopicName.of(topic), try parse_allowance(pages), try Policy.from_name(policy))
    ["resize", pages] => :resize(try parse_allowance(pages))
    ["publish", topic, size] =>
      :publish(try TopicName.of(topic), try Size.of(try size.parse_digits(10)))
    ["offer", topic, size, wait, fallback] => :offer(
      try TopicName.of(topic),
      try Size.of(try size.parse_digits(10)),
      try parse_wait(wait),
      try Fallback.from_name(fallback),
    )
    ["next"] => :next(0s)
    ["next", wait] => :next(try parse_wait(wait))
    ["stats"] => :stats
    else => none
  }
}

// A number that's too large to hold is read as another that's too large to grant.
fn parse_allowance(word: Str) -> Request? { Request.of(try word.parse_size_clamped()) }

fn parse_wait(word: Str) -> Duration? { Duration.from_ms(try WaitMs.of(try word.parse_digits(10))) }

pub fn delivery_reply(delivery: Delivery) -> List<u8> {
  claim result.size <= max_line_size + (delivery.message?.size else 0)

  message = delivery.message else return copy "none lost={delivery.lost}\n".bytes
  concat(["message {message.size} lost={delivery.lost}\n", message, "\n"])
}

pub fn stats_reply(report: Report) -> Text {
  // A connection's buffers are sized by this.
  claim if every account in report.accounts { account.topic.size <= max_topic_size } {
    result.size <= (1 + report.accounts.size) * max_line_size
  }

  var text = "pool pages={report.pool_pages} page-size={page_size} granted={report.granted_pages}"
  text.add(" used={report.used_pages} readers={report.accounts.size}\n")
  for i, account in report.accounts {
    invariant if every each in report.accounts { each.topic.size <= max_topic_size } {
      text.size <= (1 + i) * max_line_size
    }

    reader = account.reader
    text.add("reader {reader.id} topic={account.topic} policy={reader.policy.name}")
    text.add(" allowance={reader.allowance} backlog={reader.backlog}")
    text.add(" charge={in_pages(account.charge)}")
    text.add(if reader.is_lagging { " lagging\n" } else { "\n" })
  }

  text
}

// A charge is shown as a fraction, since rounded ones wouldn't add up.
fn in_pages(charge: Charge) -> Text {
  claim result.size <= 21  // 14 digits, a slash and 6 more

  (top, bottom) = lowest_terms(charge)
  if bottom == 1 { "{top}" } else { "{top}/{bottom}" }
}

fn lowest_terms(charge: Charge) -> (Charge, Int) {
  claim result.0 * parts_per_page == charge * result.1 and 1 <= result.1 <= parts_per_page

  common = charge.gcd(parts_per_page)
  (charge / common, parts_per_page / common)
}
