# Fixed Memory Event Broker

A TCP broker that keeps one copy of each message in a fixed pool of 4096-byte pages. Each reader has
an allowance from the pool, and a message's pages are charged in equal shares to those who have yet
to read it, so the shares rise as faster readers finish. A reader who can't pay loses its oldest
messages or is disconnected, as it chose when it subscribed. A reader can change its allowance as it
goes, and a publisher can wait for room, so that it harms no reader. Nothing is saved, and there's
no sign-in.

## Running it

    stet build
    tmp/main --listen 127.0.0.1:7400

| Option | Default | |
|-|-|-|
| `--pages N` | 16384 (64 MiB) | The size of the pool, which is allocated at the start |
| `--max-allowance N` | a quarter of the pool | The most pages that one reader may ask for |
| `--max-clients N` | 1024 | The most connections at once, up to 4096, counting any that have ended with replies undelivered |

In bash, this has two readers share two messages, with an allowance of one page each. When the first
reads one, the second would owe a page and a half, so it loses its oldest.

    exec 3<>/dev/tcp/127.0.0.1/7400 4<>/dev/tcp/127.0.0.1/7400
    echo 'subscribe news 1 drop' >&3; head -n 1 <&3
    echo 'subscribe news 1 drop' >&4; head -n 1 <&4
    printf 'publish news 3\none\npublish news 3\ntwo\nnext\nstats\n' >&3; head -n 7 <&3
    echo next >&4; head -n 2 <&4

It prints:

    ok reader=1
    ok reader=2
    ok readers=2
    ok readers=2
    message 3 lost=0
    one
    pool pages=16384 page-size=4096 granted=2 used=1 readers=2
    reader 1 topic=news policy=drop allowance=1 backlog=1 charge=1/2
    reader 2 topic=news policy=drop allowance=1 backlog=1 charge=1/2
    message 3 lost=1
    two

## The protocol
A command is a line of up to 256 bytes. Commands may be pipelined, and are answered in order.

| Command | Reply |
|-|-|
| `subscribe TOPIC PAGES drop` or `subscribe TOPIC PAGES disconnect` | `ok reader=ID`. The connection reads that topic from now until it closes, with an allowance of PAGES |
| `resize PAGES` | `ok allowance=N`. The reader's allowance is now PAGES, and it keeps its id, topic and policy |
| `publish TOPIC SIZE`, then SIZE bytes and a newline | `ok readers=N`. Any connection may publish, and it costs the publisher nothing |
| `offer TOPIC SIZE MS refuse` or `offer TOPIC SIZE MS force`, then SIZE bytes and a newline | `ok readers=N short=K` or `error no-room short=K`. It's a publish that waits up to MS, at most 60000, for its readers to have room |
| `next`, or `next MS` to wait up to 60000 ms | `message SIZE lost=N`, then the bytes and a newline, or `none lost=N`. The reader stops paying for that message. N counts those that it lost since its last `next` |
| `stats` | A `pool` line, and then a `reader` line for each reader, as above. Amounts are in pages. A lagging reader's line ends in ` lagging` |

To keep up with bursts, a reader can send many `next MS` commands ahead. A publish then waits for
the broker to answer them, if it would otherwise take that reader past its allowance. It never waits
for a client to send or read.

A topic is 1 to 128 visible ASCII characters. A message is up to 65536 bytes, and takes whole pages,
at least one. PAGES is any positive whole number that fits the line.

`error CODE` refuses one command: `already-subscribed`, `not-subscribed`, `allowance-too-large`,
`pool-exhausted`, `address-over-quota`, `backlog-too-large` or `no-room`. `bye CODE` ends the
connection: `cannot-pay`, `bad-command`, `too-long`, `idle`, `server-full` or `shutting-down`.

However a connection ends, a reader's allowance goes back at once, but the connection counts against
`--max-clients` until the client's system has accepted its last replies. If the client takes none for
a minute, a reset discards them. TCP only shows that in steps, which can be 64 KiB or more. A reader
that's disconnected for not paying gets every message that its `next`s took and then its `bye`,
whatever it sends meanwhile.

Charges are counted in 720720ths of a page, which divide exactly among up to 16 readers of a topic.
Among more, `stats` rounds each share up or down to one of those, and the total is still exact.
Whether a reader can pay is always decided by its exact share.

### Offers
A reader is *short* if its whole backlog plus the offered message, with no sharing counted, exceeds
its allowance. An offer goes in as soon as no reader of its topic is short, and after the topic's
earlier offers and publishes. Until then it holds up its own connection's later commands and the
topic's later offers. K is the number of readers that were short when it went in or was refused, so
it may be 0 for one that ran out of time behind others.

| | `refuse` | `force` |
|-|-|-|
| When its time runs out, whatever is ahead of it | It's refused, and never goes in late | It goes in as a `publish` would, so it may wait for the broker to answer readers that have asked |
| If a short reader is lagging | It waits for that reader | It waits only for the others |
| If a short reader can't make room, because the message exceeds its allowance or it sent the offer | It's refused at once | It waits only for the others |

A reader that's short when a forced message goes in is *lagging*, until a `next` of its own leaves or
finds its backlog empty.

A sender may close its sending side and still get its replies. A waiting offer is withdrawn by a
shutdown, by its sender's being disconnected for not paying, or within half a second by a reset of
its connection, whatever it's waiting behind.

### Resizing
`resize` doesn't wait. Only the extra pages have to be available, and pages that are handed back can
be granted to anyone at once. Asking for the same allowance succeeds. A refusal changes nothing, and
is the first of these that applies:

| `error` | When |
|-|-|
| `not-subscribed` | The connection isn't a reader |
| `allowance-too-large`, `address-over-quota`, `pool-exhausted` | As for `subscribe`, with the new allowance counted in place of the old |
| `backlog-too-large` | PAGES is less than both the reader's present allowance and its backlog, even if sharing would cover it for now. It has to read some first |

So a `resize` never costs anyone a message or a connection. Growing doesn't bring back lost messages,
which the next `next` still reports. Waiting offers are judged by the new allowance at once, so a
`force` offer that no longer has anyone to wait for goes in, and may overrun a reader.

### Warnings
- A publisher that closes without reading its replies can lose messages: only `ok` says that one went
  in, so close only the sending side, and read to the end.
- Asking ahead doesn't protect a reader from a burst that fills its socket.
- Any reader can stop a topic's `refuse` offers, and `force` is the remedy.
- A reader can't read while its own offer waits, so it should offer on another connection.
- A reader that closes behind its own waiting offer, or behind very many commands, keeps its allowance
  until the broker sees the close.
- Silent readers can take every connection.

## Memory outside the pool
Keeping track of the pages takes about 8% more than the pool's size, and there are 16 spare pages,
which hold a new message while its readers are billed. Each connection also has buffers for one
command and one reply, for which the broker allows 256 KiB, and 256 bytes for each of
`--max-clients`, since `stats` has a line for every reader. That's 512 KiB by default, or 512 MiB for
all of the connections, and it won't start without the memory for that. A waiting offer is its
connection's one command, so it counts there and not in the pool.

With the defaults it starts within 16 MiB of the pool's size, at 72 MiB. The most that has
been measured is 277 MiB, with 1000 readers blocked on `stats` replies that they didn't read.

The operating system holds up to 384 KiB more for each socket, and usually 256 KiB when it's blocked.
The check at the start doesn't count that, but a container's limit does. The broker keeps those
buffers small, so a connection carries at most about 128 KiB in each round trip. No more than
`--max-clients` sockets hold replies, whether their connections are open or have ended. A few dozen
more may be open while they're turned away or closed.

## What's proved, and what's tested
These are proved of the broker's state, for any run of subscribes, resizes, publishes, offers that go
in, reads and departures:
- A `stats` report lists each reader once, and its charges add up exactly to the pages that are
  missing from the pool. Each is that reader's equal share of the pages that it holds, rounded up or
  down to a 720720th.
- A topic holds just as many pages as its longest backlog, and every other page is in the pool. No
  page holds more than 4096 bytes.
- A reader whose backlog fits its allowance stays subscribed and keeps those same messages, whatever
  anyone else does, until a new message takes it over that allowance. Its own `next` costs it only
  the one message.
- An offered message that goes in with `short=0` costs no reader anything that it had, and leaves
  every backlog on its topic within its allowance. A later `publish` or forced message can still
  overrun them. For a message that goes in, `short=K` counts exactly the readers that were short.
- A reader loses something only when it can't pay its exact share, and no more than it has to: no
  other choice of losses that lets everyone pay would have left it more.
- A reader that chose `drop` loses only its oldest messages, and is never disconnected for not
  paying. One that chose `disconnect` never misses a message while it stays.
- `next` takes the reader's oldest message, byte for byte, with the count of those that it lost just
  before. So messages come whole, once and in order, and nothing on another topic affects them.
- Nobody owes or is charged more than its allowance, the allowances never add up to more than the
  pool, and there are always free pages for a new message.
- A subscribe is accepted, on the terms that it asked for and with an id that's never been used,
  unless the allowance is too large, its address is over its quota or the pool is exhausted.
- A resize is refused only for those three reasons, with the new allowance counted in place of the
  old, or because it's to less than both the reader's allowance and its backlog. That one is always
  refused, and a refusal changes nothing.
- A resize that's accepted sets that reader's allowance and nobody else's, and pages that it hands
  back can be granted at once. Every reader stays, with just the messages that it had, and a backlog
  that fitted its allowance still does.
- Every operation ends, however many losses it sets off.
- A reply to `next` is at most 256 bytes more than its message, and one to `stats` is at most 256
  bytes times its number of lines, given names of up to 128 bytes.
- No index or sum in the program goes out of range, apart from counting past 2^63.

Apart from the last two, those proofs stop at `Broker`, in broker.stet. They don't say that a reply
reaches its client: a message counts as read once `next` takes it, even if the connection then ends.

These are proved of the function that decides what to do next with a topic's waiting offers, in
offers.stet:
- It lets an offer in only if it's first and has no reader to wait for, or if it's a `force` offer
  that's out of time, and never one that it's told is behind a publish. A `refuse` offer is never let
  in while a reader is short, or out of turn.
- A `refuse` offer that's past its time is refused before any offer is let in, whatever is ahead of it.
- It refuses no other offer but a `refuse` offer that can't go in, and then only if its time is just
  up or a short reader can't make room for it.
- It leaves them all waiting only if there's none to let in or refuse by those rules.

The proofs rely on the claims of Stet's own libraries. These are only tested:
- **The queues of offers.** hub.stet has to ask for that decision after every change and when an
  offer's time runs out, and carry it out once. src/hub.tests compares that with a plain model, along
  with withdrawals, which offers are behind a publish, who is lagging, a refusal's `short=K`, and that
  a waiting offer changes nothing.
- **Offers to a busy topic.** src/talk.tests checks that a refusal comes on time and that a reset
  withdraws an offer, behind each kind of wait. test/busy.stet does so with a thousand real clients.
- **The connections.** Reading commands, passing them to the broker, the text of replies, waiting,
  waking an evicted reader, timeouts, slow readers, shutdown and clients that act at once are tested
  on a simulated network. So is each way for a connection to end, with its last replies delivered or
  discarded, and test/evictions.stet checks an evicted reader's on real sockets. Telling a local
  address from a remote one has unit tests.
- **Memory outside the pool.** test/memory.stet checks the built broker against the bounds above,
  with the pool full and every reader blocked, and with the largest offer waiting on every
  connection. It checks the size of one socket, and how many hold replies once their connections
  have ended. It's skipped on a machine without /proc.
- **Bursts.** test/bursts.stet checks that readers who have asked ahead lose nothing, and
  test/offers.stet that slow readers lose nothing of a stream of offers.
- **Full size.** test/run.stet fills the pool with the largest messages, for 1000 readers, and
  then resizes some.

The broker is also compared with a plain model that bills each message separately, which checks the
proved rules again, with enough readers to round the shares.

How long an operation takes is neither proved nor tested, and every client waits while one runs. It's
one pass over the topic's readers for each round of losses. The slowest that has been measured is a
chain in which each disconnection causes the next: about 30 ms for 1000 readers, and 250 ms for 4090.
Each `next` is such a pass, so one message takes about as long as that to reach that many readers.
Nothing limits a client's pace either: 1000 readers that ask for `stats` at once delay the rest by
about 400 ms. While offers wait, each change to their topic also takes a pass over them. 4090 of the
largest delay the rest by up to 1.3 s if they arrive at once, and by 200 ms if they're settled at
once. An ended connection is checked 20 times a second until its replies are gone, which takes 40% of
a core for 4096 of them.

## The code
| In src/ | |
|-|-|
| pages.stet | The pool, and the log of pages that holds a topic's messages |
| billing.stet, fraction.stet | Each reader's charge, from the sizes of the backlogs |
| topic.stet | A topic's readers, and what happens to those who can't pay |
| broker.stet | All of the topics, and the granting of allowances |
| offers.stet | When an offer goes in, waits or is refused |
| hub.stet | Shares the broker among connections, wakes them, has publishers take turns, and keeps the waiting offers |
| protocol.stet, talk.stet | The wire format, and one connection's loop |
| closing.stet | Keeps a connection that has ended until its replies are delivered or discarded |
| shares.stet, message_lists.stet, fairness.stet | What the claims mean by a share, a backlog's messages and a fair loss. None of this runs |
| proofs/ | Lemmas |
