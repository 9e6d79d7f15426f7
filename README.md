# Fixed Memory Event Broker

This is a TCP server that passes messages from publishers to the readers of a topic, using a fixed
amount of memory. It's for people who want to try an event service in which no client can exhaust
memory at another's expense. It stores each message once, and makes slow readers pay for the memory
that they hold. Nothing is saved to disk. There's no sign-in, so anyone who can connect may publish,
subscribe and see everyone's charges.

## How it works
Messages are kept in a *pool* of 4096-byte pages, and each takes at least one whole page. A client is
one connection, and it becomes a *reader* by subscribing to one topic. Every reader has three amounts,
all in pages:
- Its *allowance* is the part of the pool that it asked for. It can change that as it goes.
- Its *backlog* is the full size of the messages that it has yet to read.
- Its *charge* is its share of those messages. Each one's cost is divided equally among the readers
  who have yet to read it, so the shares rise as faster readers finish.

A reader whose charge would exceed its allowance *can't pay*. It then loses its oldest messages
(`drop`) or its connection (`disconnect`), as it chose when it subscribed. A charge is never more than
the backlog, so a reader whose backlog fits its allowance can always pay, whatever the others do.

## Running it
Build the broker, and start it:

    stet build
    tmp/main --listen 127.0.0.1:7400

| Option | Default | Meaning |
|-|-|-|
| `--pages N` | 16384 (64 MiB) | The size of the pool, which is allocated at the start |
| `--max-allowance N` | a quarter of the pool, rounded up | The most pages that one reader may ask for |
| `--max-clients N` | 1024 | The most connections at once, up to 4096, counting any that have ended with replies undelivered |

It runs until it gets SIGTERM. It exits with 2 for a bad option, and with 1 if it can't listen.

Run each of these examples in bash, in a second terminal, against a broker that has just started.

### A publisher that loses nothing
The reader on descriptor 3 has room for one message, and the publisher on descriptor 4 *offers* it
two. The second offer waits, for up to a minute, until the reader has taken the first.

    exec 3<>/dev/tcp/127.0.0.1/7400 4<>/dev/tcp/127.0.0.1/7400
    echo 'subscribe news 1 drop' >&3; head -n 1 <&3
    printf 'offer news 3 60000 refuse\none\n' >&4; head -n 1 <&4
    printf 'offer news 3 60000 refuse\ntwo\n' >&4
    echo next >&3; head -n 2 <&3
    head -n 1 <&4
    echo next >&3; head -n 2 <&3

It prints the following, in which `short=0` means that every reader had room for the message:

    ok reader=1
    ok readers=1 short=0
    message 3 lost=0
    one
    ok readers=1 short=0
    message 3 lost=0
    two

### A slow reader that pays
Here two readers have one page each, and share two messages that are *published* without waiting for
room. When the first reads one, the second would owe a page and a half, so it loses its oldest.

    exec 3<>/dev/tcp/127.0.0.1/7400 4<>/dev/tcp/127.0.0.1/7400
    echo 'subscribe news 1 drop' >&3; head -n 1 <&3
    echo 'subscribe news 1 drop' >&4; head -n 1 <&4
    printf 'publish news 3\none\npublish news 3\ntwo\nnext\nstats\n' >&3; head -n 7 <&3
    echo next >&4; head -n 2 <&4

It prints:

    ok reader=1
    ok reader=2
    ok readers=2
    ok readers=2
    message 3 lost=0
    one
    pool pages=16384 page-size=4096 granted=2 used=1 readers=2
    reader 1 topic=news policy=drop allowance=1 backlog=1 charge=1/2
    reader 2 topic=news policy=drop allowance=1 backlog=1 charge=1/2
    message 3 lost=1
    two

### Choosing how to send
- **Choose `publish`** when the publisher mustn't wait for a slow reader, as with readings that soon
  go stale. It may *overrun* a reader, which means taking its backlog past its allowance, even with
  one large message.
- **Choose `offer` with `refuse`** when no reader may lose a message. The publisher goes at the pace
  of the slowest reader, and is told if a message didn't go in, so that it can offer it again. Readers
  are only safe if all of the topic's publishers do this.
- **Choose `offer` with `force`** when slow readers deserve some time, but one that's stuck mustn't
  stop the rest. The message goes in when that time is up, and may then overrun a reader.

## The protocol
A command is a line of up to 256 bytes, in which case matters and extra spaces don't. Commands may be
pipelined, and are answered in order.

| Command | Reply |
|-|-|
| `subscribe TOPIC PAGES drop` or `subscribe TOPIC PAGES disconnect` | `ok reader=ID`. The connection reads that topic from now until it closes, with an allowance of PAGES |
| `resize PAGES` | `ok allowance=N`. The reader's allowance is now PAGES |
| `publish TOPIC SIZE`, then SIZE bytes and a newline | `ok readers=N`. Any connection may publish, and it costs the publisher nothing |
| `offer TOPIC SIZE MS refuse` or `offer TOPIC SIZE MS force`, then SIZE bytes and a newline | `ok readers=N short=K` or `error no-room short=K`. It's a publish that waits up to MS, at most 60000, for its readers to have room |
| `next`, or `next MS` to wait up to 60000 ms | `message SIZE lost=N`, then the bytes and a newline, or `none lost=N`. The reader stops paying for that message. N counts those that it lost since its last `next` |
| `stats` | A `pool` line, and then a `reader` line for each reader, as above. Amounts are in pages. A lagging reader's line ends in ` lagging` |

To keep up with bursts, a reader can send many `next MS` commands ahead. A publish then waits for
the broker to answer them, if it would otherwise take that reader past its allowance. It never waits
for a client to send or read.

A topic is 1 to 128 visible ASCII characters, and a message is up to 65536 bytes. PAGES is any positive
whole number that fits the line.

`error CODE` refuses one command: `already-subscribed`, `not-subscribed`, `allowance-too-large`,
`pool-exhausted`, `address-over-quota`, `backlog-too-large` or `no-room`. `bye CODE` ends the
connection: `cannot-pay`, `bad-command`, `too-long`, `idle`, `server-full` or `shutting-down`.

However a connection ends, a reader's allowance goes back at once, but the connection counts against
`--max-clients` until the client's system has accepted its last replies. If the client takes none for
a minute, a reset discards them. TCP only shows that in steps, which can be 64 KiB or more. A reader
that's disconnected for not paying gets every message that its `next`s took and then its `bye`,
whatever it sends meanwhile.

Charges are counted in 720720ths of a page, which divide exactly among up to 16 readers of a topic.
Among more, `stats` rounds each share up or down to one of those, and the total is still exact.
Whether a reader can pay is always decided by its exact share.

### Offers
A reader is *short* if its whole backlog plus the offered message, with no sharing counted, exceeds
its allowance. An offer goes in as soon as no reader of its topic is short, and after the topic's
earlier offers and publishes. Until then it holds up only its own connection's later commands and the
topic's later offers. Its time runs from when it was read whole. K is the number of readers that were
short when it went in or was refused, so it may be 0 for one that ran out of time behind others.

| | `refuse` | `force` |
|-|-|-|
| When its time runs out, whatever is ahead of it | It's refused, and never goes in late | It goes in as a `publish` would, so it may wait for the broker to answer readers that have asked |
| If a short reader is lagging | It waits for that reader | It waits only for the others |
| If a short reader can't make room, because the message exceeds its allowance or it sent the offer | It's refused at once | It waits only for the others |

A reader that's short when a forced message goes in is *lagging*, until a `next` of its own leaves or
finds its backlog empty.

A sender may close its sending side and still get its replies. A waiting offer is withdrawn by a
shutdown, by its sender's being disconnected for not paying, or within half a second by a reset of
its connection, whatever it's waiting behind.

### Resizing
`resize` doesn't wait. Only the extra pages have to be available, and pages that are handed back can
be granted to anyone at once. The reader keeps its id, topic and policy, and whether it's lagging.
Asking for the same allowance always succeeds, and so does asking for less that still covers the
backlog. A refusal changes nothing, and is the first of these that applies:

| `error` | When |
|-|-|
| `not-subscribed` | The connection isn't a reader |
| `allowance-too-large`, `address-over-quota`, `pool-exhausted` | As for `subscribe`, with the new allowance counted in place of the old |
| `backlog-too-large` | PAGES is less than both the reader's present allowance and its backlog, even if sharing would cover it for now. It has to read some first |

So a `resize` never costs anyone a message or a connection. Growing doesn't bring back lost messages,
which the next `next` still reports. Waiting offers are judged by the new allowance at once, so a
`force` offer that no longer has anyone to wait for goes in. It may overrun a reader, and that loss is
the forced message's.

### Warnings
- A publisher that closes without reading its replies can lose messages: only `ok` says that one went
  in, so close only the sending side, and read to the end.
- Asking ahead doesn't protect a reader from a burst that fills its socket.
- Any reader can stop a topic's `refuse` offers, and `force` is the remedy.
- A reader can't read while its own offer waits, so it should offer on another connection.
- A reader that closes behind its own waiting offer, or behind very many commands, keeps its allowance
  until the broker sees the close.
- Silent readers can take every connection.

## Memory outside the pool
Keeping track of the pages takes about 8% more than the pool's size, and there are 16 spare pages,
which hold a new message while its readers are billed. Each connection also has buffers for one
command and one reply, for which the broker allows 256 KiB, and 256 bytes for each of
`--max-clients`, since `stats` has a line for every reader. That's 512 KiB by default, or 512 MiB for
all of the connections, and it won't start without the memory for that. A waiting offer is its
connection's one command, so it counts there and not in the pool.

With the defaults it starts within 16 MiB of the pool's size, at 72 MiB. The most that has
been measured is 277 MiB, with 1000 readers blocked on `stats` replies that they didn't read.

The operating system holds up to 384 KiB more for each socket, and usually 256 KiB when it's blocked.
The check at the start doesn't count that, but a container's limit does. The broker keeps those
buffers small, so a connection carries at most about 128 KiB in each round trip. No more than
`--max-clients` sockets hold replies, whether their connections are open or have ended. A few dozen
more may be open while they're turned away or closed.

## What's proved, and what's tested
`stet prove --thorough` checks the proofs, and `stet test --thorough --scripts` runs the tests.

### The main promises
These are proved of the broker's state, for any run of subscribes, resizes, publishes, offers that go
in, reads and departures.
- **The charges add up exactly to the pages in use.** A `stats` report lists each reader once, and
  its charges add up to the pages that are missing from the pool.
- **A page is freed when its last reader lets go.** A topic holds just as many pages as its longest
  backlog, and every other page is in the pool.
- **A reader that could afford its backlog alone loses nothing because of someone else.** It stays
  subscribed and keeps those same messages, until a new message takes it over its allowance. Its own
  `next` costs it only the one message.
- **A message's cost is divided equally.** Each charge is that reader's equal share of the pages that
  it holds, rounded up or down to a 720720th.
- **A reader that can't pay loses what it chose to.** With `drop` it loses only its oldest messages,
  and is never disconnected for not paying. With `disconnect` it never misses a message while it stays.
- **Nobody can use up another's part of the pool.** Nobody owes or is charged more than its allowance,
  the allowances never add up to more than the pool, and there are always free pages for a new
  message. The memory outside the pool is only tested.

### The other proofs
These are proved of the same state.

| Subject | What's proved |
|-|-|
| Losses | A reader loses something only when it can't pay its exact share. No other choice of losses that lets everyone pay would have left it more. |
| Reading | `next` takes the reader's oldest message, byte for byte, with the count of those that it lost just before. So messages come whole, once and in order, and nothing on another topic affects them. |
| Offered messages | `short=K` counts exactly the readers that were short of room for a message that goes in. With `short=0`, it costs no reader anything that it had, and leaves every backlog on its topic within its allowance. A later `publish` or forced message can still overrun them. |
| Subscribing | A subscribe is accepted, on its own terms and with an id that's never been used, unless the allowance is too large, its address is over its quota or the pool is exhausted. |
| A refused resize | A resize is refused only for those three reasons, or because it's to less than both the reader's allowance and its backlog. That one is always refused, and a refusal changes nothing. |
| A granted resize | It sets that reader's allowance and nobody else's, and pages that it hands back can be granted at once. Every reader stays, with just the messages that it had, and a backlog that fitted its allowance still does. |
| Pages | No page holds more than 4096 bytes. |
| Finishing | Every operation ends, however many losses it sets off. |

All of those proofs stop at `Broker`, in broker.stet. They don't say that a reply reaches its client:
a message counts as read once `next` takes it, and isn't sent again if the connection then ends.

Four things are proved of the function that decides what to do next with a topic's waiting offers:
- It lets an offer in only if it's first and has no reader to wait for, or if it's a `force` offer
  that's out of time, and never one that it's told is behind a publish. A `refuse` offer is never let
  in while a reader is short, or out of turn.
- It refuses a `refuse` offer that's past its time before it lets any offer in.
- It refuses no other offer but a `refuse` offer that can't go in, and then only if its time is just
  up or a short reader can't make room for it.
- It leaves them all waiting only if there's none to let in or refuse by those rules.

Two more proofs are about sizes:
- A reply to `next` is at most 256 bytes more than its message, and one to `stats` is at most 256
  bytes times its number of lines, given names of up to 128 bytes.
- No index or sum in the program goes out of range, apart from counting past 2^63.

The proofs rely on the claims of Stet's own libraries.

### What's only tested
| Subject | What the tests check | Where |
|-|-|-|
| The connections | On a simulated network, they check commands, the text of replies, waiting, evictions, timeouts, slow readers, shutdown and clients that act at once. They also check each way for a connection to end, with its last replies delivered or discarded. | src/scenes/ |
| Starting | A bad option or a port that's in use stops the broker. | src/main.tests |
| Addresses | A local address is told from a remote one. | src/talk.stet |
| The queues of offers | The decision about offers is asked for after every change and when time runs out, and is carried out once. A plain model checks that, along with withdrawals, which offers are behind a publish, who is lagging, a refusal's `short=K`, and that a waiting offer changes nothing. | src/hub.tests |
| Offers to a busy topic | A refusal comes on time and a reset withdraws an offer, behind each kind of wait, and among a thousand real clients. | src/talk.tests, test/busy.stet |
| Bursts | Readers that have asked ahead lose nothing, and slow readers lose nothing of a stream of offers. | test/bursts.stet, test/offers.stet |
| Evictions | An evicted reader gets its last replies on real sockets. | test/evictions.stet |
| Memory outside the pool | The broker keeps to the bounds above with the pool full and every reader blocked, and with the largest offer waiting on every connection. The size of one socket is checked too, and how many hold replies once their connections have ended. This is skipped on a machine without /proc. | test/memory.stet |
| Full size | The pool is filled with the largest messages for 1000 readers, and then some of them resize. | test/run.stet |

src/broker.tests also checks the proved rules again, against a plain model that bills each message
separately, with enough readers to round the shares.

## Speed
How long an operation takes is neither proved nor tested. Every client waits while one runs, and
nothing limits a client's pace. Each `next`, and each round of losses, takes one pass over the topic's
readers. While offers wait, each change to their topic also takes a pass over them. These are the
worst cases that have been measured:

| Case | Cost |
|-|-|
| Each disconnection in a chain causes the next | About 30 ms for 1000 readers, and 250 ms for 4090 |
| One message goes to that many readers | About the same |
| 1000 readers ask for `stats` at once | The rest wait about 400 ms |
| 4090 of the largest offers arrive at once | The rest wait up to 1.3 s |
| Those offers all end at once | The rest wait 200 ms |
| 4096 ended connections have replies left, and each is checked 20 times a second | 40% of a core |

## The code
NOTES.md has the rules that must always hold, and the smaller ones that aren't given here.

| In src/ | What it's for |
|-|-|
| main.stet | The options, and starting the listener |
| protocol.stet | The wire format |
| talk.stet | One connection's commands |
| endings.stet | How a connection ends, and what its client is told |
| closing.stet | Keeping a connection that has ended until its replies are delivered or discarded |
| hub.stet | Sharing the broker among connections, and following each change through to those it affects |
| wakeups.stet | What a connection can wait for |
| lines.stet | The publishes that are waiting for their turn |
| queues.stet | The waiting offers, and their outcomes |
| offers.stet | When an offer goes in, waits or is refused |
| broker.stet | All of the topics, and the granting of allowances |
| topic.stet | A topic's readers, and what happens to those who can't pay |
| billing.stet, fraction.stet | Each reader's charge, from the sizes of the backlogs |
| pages.stet | The pool, and the log of pages that holds a topic's messages |
| shares.stet, message_lists.stet, fairness.stet | What the claims mean by a share, a backlog's messages and a fair loss. None of this runs |
| proofs/ | Lemmas |
| scenes/ | Tests of the whole broker, by subject. They use the servers in main.tests and the helpers in scenes/client.tests |
| model.tests, model_steps.tests | The plain model, and the steps that compare the broker and the hub with it |

The scripts in test/ run the built broker on real sockets, and share test/harness.stet.
