# Reviews
The five bugs below have been fixed, and the owner has settled the questions. README.md and NOTES.md
say what holds today.

## 2027-01-07, of 08ac664
I ran the built broker over loopback, on Linux. Three bugs turned up, all at the connections, and
none in billing, offers or the rules for resizing.

### Bugs, worst first
**1. A client can hold memory beyond `--max-clients`, at no charge and for minutes.**
- *Input.* Start with `--pages 16 --max-clients 4`. Do this 1000 times, 5 ms apart: connect with
  `SO_RCVBUF` at 2048, send `stats\n` 1000 times, shut down the sending side, and keep the socket
  without reading it.
- *Right answer.* The broker's side holds at most four sockets' worth, which README.md puts at
  384 KiB each, or at least lets go after NOTES.md's minute of unread replies. SPEC.md says that no
  client can exhaust memory at another's expense.
- *What it did.* All 1000 were served. /proc/net/tcp then showed 1000 closed sockets on the broker's
  port, with 51.5 MiB queued to send, beside a pool of 64 KiB. That was unchanged after 185 s, when
  the first client could still read all of its replies. It went when the clients reset. `stats`
  showed nothing. I didn't look for a ceiling, or try it in a container.

**2. A reader that's disconnected for not paying can lose its last replies and its `bye` in seconds.**
- *Input.* With the defaults, R sends `subscribe t 16 disconnect` and 50 `next 60000`, and doesn't
  read yet. Publish 67 messages of 4000 bytes, 2 ms apart, so that the last disconnects R. R waits
  3 s, and then reads, sending another `next 60000` for each message, to stay 50 ahead.
- *Right answer.* The 50 messages that its `next`s took, whole, and then `bye cannot-pay`. NOTES.md
  gives it a minute for those, and rule 6 says that messages come whole. Sending `next`s ahead is what
  README.md advises.
- *What it did.* R got 30 messages, 2028 bytes of the next, and then the end of the stream, with no
  `bye`. With no pause, at one message every 0.3 s, it got 46 and part of another. If R sends nothing
  more, it gets all 50 and the `bye`. The numbers depend on the sockets' buffers: 40 and 60 `next`s
  failed too, and 30 and 100 didn't.

**3. Asking for far too large an allowance costs a reader its connection and its backlog.**
- *Input.* R sends `subscribe e 4 drop`, and is offered a message that goes in with `short=0`. R sends
  `resize 16777217`, as it might if it counted in bytes.
- *Right answer.* `error allowance-too-large`, with nothing changed (rule 12), as `resize 16777216`
  gets. Neither the ticket nor README.md has a largest number that PAGES may be.
- *What it did.* `bye bad-command`, and R and its message were gone. `subscribe` draws the same line,
  but there the client has nothing to lose.

### For the owner to decide
These follow README.md and NOTES.md, or aren't covered there, but could hurt a user.
- **Should a shrink be able to cost messages at all?** This is the question in NOTES.md. Whether it's
  refused depends on what others did. With five `short=0` messages unread, `resize 1` got
  `backlog-too-large`. After one `publish` by a stranger, it got `ok`, and all five were lost. A forced
  message that only another reader was short for also ends the protection: there a `disconnect`
  reader got `ok allowance=1` and then `bye cannot-pay`.
- **Should my shrink be able to disconnect someone else?** Readers with 4 and 2 pages shared four
  published messages. The first sent `resize 1`, and the second got `bye cannot-pay`.
- **Should a reader that has closed keep its allowance for a minute?** One with 4096 pages did, when
  it closed with its own offer waiting. So did one that closed with 20,000 `next 60000` sent ahead on a
  quiet topic, though NOTES.md says that it has left. With 10,000 ahead, its pages came back at once.
- **Should any reader be able to stop a topic's `refuse` offers?** A stranger subscribed with one page
  and never read. Every offer over 4096 bytes was refused, and so was a small one after the first.

I also saw two things that the owner has already accepted. One 64 KiB `publish` wiped a 4-page
reader's `short=0` backlog, and 200 messages took 3.7 s to reach 1000 waiting readers.

### What else I tried
- 300 random runs of 500 steps over real sockets, against a model of my own with exact fractions:
  subscribes, resizes, publishes, waiting and forced offers, reads and closes, for up to 24 readers.
  Every reply and every `stats` agreed.
- Six readers resizing while four senders offered, with a SIGTERM in the middle, 20 times. The readers
  agreed on the order, none had a gap or a repeat, and everyone got `bye shutting-down`.
- Rule 8, with up to 15,000 `next`s ahead, 50 publishers or 1000 readers, and with forced offers.
- Resets behind waiting offers and `next`s, two 60 s waits in a row, and commands split across them.
- The edges of lines, names, numbers and options, CRLF, and topics that look like HTTP.
- A pool of a million pages, filled and then shrunk to one, and 4000 stalled readers.

I didn't try the quota for another machine's address, since everything stayed on loopback.

## 2027-01-07, second review, of 0902ab3
The code is the same as above, so I looked elsewhere and didn't repeat those findings. Two more bugs
turned up, both in offers to a busy topic with hundreds of clients, and with the default options.

### Bugs, worst first
**4. An offer can go in more than a second after its sender reset the connection.**
- *Input.* 700 readers each send `subscribe t 16 drop` and 3000 `next 60000`, and read all that comes.
  300 publishers each send two one-byte `publish`es to `t` at once. Half a second later, S sends
  `offer t 4 100 refuse` with `GONE`. After 200 ms with no reply, S resets its connection.
- *Right answer.* `GONE` is settled within its 100 ms, or else it reaches no reader. README.md says
  that a reset withdraws a waiting offer, and NOTES.md allows half a second for that.
- *What it did.* `GONE` was delivered 1.1 to 1.8 s after the reset, in 9 runs of 10. Half of those runs
  had `offer t 1 0 force` in place of each `publish`. A sender that gives up and offers its message
  again would have it delivered twice.

**5. An offer can wait for seconds after its time is up, and a `refuse` offer can then still go in.**
- *Input.* As in 4, but S waits for its reply.
- *Right answer.* A reply after about 100 ms. Rule 11 says that an offer is never left waiting once its
  time is up, and README.md that it's then refused, "whatever is ahead of it". NOTES.md does put an
  offer behind the publishes that are waiting, but says that its time runs meanwhile.
- *What it did.* `ok` with `short=0`, after 1.3 to 1.9 s, in all 10 runs. With 900 one-page readers and
  100 publishers of five messages, `error no-room` came after 1.8 to 2.3 s. With 500 such readers and
  500 senders of two `force` offers, and no `publish` at all, it came after 6.6 s. This isn't the
  delay that README.md describes, in which every client waits: in those runs, an offer to another
  topic was answered in about 1 ms. With 300 readers and 50 publishers, the reply took only 0.2 s.

### For the owner to decide
- **Should a publisher that closes without reading its replies lose messages that it sent whole?**
  With ten 1000-byte `publish`es in a file, `cat FILE > /dev/tcp/127.0.0.1/7400` exited with 0 and
  published eight, in all 10 runs. Of 1000 ten-byte ones it published 341, and of twenty 1000-byte
  offers, seven. The reader was told `lost=0`. Up to 100 ten-byte ones all go in, so a small trial
  hides this. Closing only the sending side and reading to the end loses none. README.md has no warning.
- **Should a reader that has asked ahead, and reads without a pause, lose much of a burst?** One with
  64 pages sent 400 `next`s ahead, and four publishers each sent 100 messages of 64 KiB. It lost 238 to
  266 of the 400, over loopback. That's within rule 8, since the broker's small send buffer fills for
  a moment. But README.md offers asking ahead as the way to keep up with bursts.
- **Should a `force` offer wait for a reader that's held up by an offer of its own?** A and B each had
  two pages on one topic, both full. Each sent a `force` offer of 5000 ms to that topic, with `next`s
  right behind it. Neither could read, so both waited the whole 5 s, and then B lost two messages.
- **Should silent readers be able to take every connection?** With `--max-clients 8`, eight one-page
  readers left a newcomer with `bye server-full`, though the pool was nearly all free. Readers never
  time out, so that can shut out every publisher for good.

### What else I tried, and found right
- The quota for another machine's address, for `subscribe` and `resize`, on the simulated network.
  Clients at ::1 were served, and those at 127.9.9.9 had no quota.
- A blocked reader and a silent one, for 15 real minutes, and the minute's timeout at each point in a
  command.
- Starting with the largest pool that `STET_MEMORY` allows, from 256M to 4G, and filling it.
- The memory of up to 1024 connections with unread input, blocked replies and waiting offers, which
  stayed under 200 KiB each. 30,000 topics with evictions and resets left nothing behind.
- Rule 8 with up to 40,000 small messages, all asked for ahead, from up to eight publishers.
- Replies pipelined ahead of a bad, long or unfinished command, commands sent a byte at a time, and
  messages that look like HTTP, TLS or STUN.
- `stats` straight after another reader's close, 500 times, and a restart on the same port after a kill.
