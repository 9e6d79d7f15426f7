# Reviews

## 2027-01-07, of 08ac664
I ran the built broker over loopback, on Linux. Three bugs turned up, all at the connections, and
none in billing, offers or the rules for resizing.

### Bugs, worst first
**1. A client can hold memory beyond `--max-clients`, at no charge and for minutes.**
- *Input.* Start with `--pages 16 --max-clients 4`. Do this 1000 times, 5 ms apart: connect with
  `SO_RCVBUF` at 2048, send `stats\n` 1000 times, shut down the sending side, and keep the socket
  without reading it.
- *Right answer.* The broker's side holds at most four sockets' worth, which README.md puts at
  384 KiB each, or at least lets go after NOTES.md's minute of unread replies. SPEC.md says that no
  client can exhaust memory at another's expense.
- *What it did.* All 1000 were served. /proc/net/tcp then showed 1000 closed sockets on the broker's
  port, with 51.5 MiB queued to send, beside a pool of 64 KiB. That was unchanged after 185 s, when
  the first client could still read all of its replies. It went when the clients reset. `stats`
  showed nothing. I didn't look for a ceiling, or try it in a container.

**2. A reader that's disconnected for not paying can lose its last replies and its `bye` in seconds.**
- *Input.* With the defaults, R sends `subscribe t 16 disconnect` and 50 `next 60000`, and doesn't
  read yet. Publish 67 messages of 4000 bytes, 2 ms apart, so that the last disconnects R. R waits
  3 s, and then reads, sending another `next 60000` for each message, to stay 50 ahead.
- *Right answer.* The 50 messages that its `next`s took, whole, and then `bye cannot-pay`. NOTES.md
  gives it a minute for those, and rule 6 says that messages come whole. Sending `next`s ahead is what
  README.md advises.
- *What it did.* R got 30 messages, 2028 bytes of the next, and then the end of the stream, with no
  `bye`. With no pause, at one message every 0.3 s, it got 46 and part of another. If R sends nothing
  more, it gets all 50 and the `bye`. The numbers depend on the sockets' buffers: 40 and 60 `next`s
  failed too, and 30 and 100 didn't.

**3. Asking for far too large an allowance costs a reader its connection and its backlog.**
- *Input.* R sends `subscribe e 4 drop`, and is offered a message that goes in with `short=0`. R sends
  `resize 16777217`, as it might if it counted in bytes.
- *Right answer.* `error allowance-too-large`, with nothing changed (rule 12), as `resize 16777216`
  gets. Neither the ticket nor README.md has a largest number that PAGES may be.
- *What it did.* `bye bad-command`, and R and its message were gone. `subscribe` draws the same line,
  but there the client has nothing to lose.

### For the owner to decide
These follow README.md and NOTES.md, or aren't covered there, but could hurt a user.
- **Should a shrink be able to cost messages at all?** This is the question in NOTES.md. Whether it's
  refused depends on what others did. With five `short=0` messages unread, `resize 1` got
  `backlog-too-large`. After one `publish` by a stranger, it got `ok`, and all five were lost. A forced
  message that only another reader was short for also ends the protection: there a `disconnect`
  reader got `ok allowance=1` and then `bye cannot-pay`.
- **Should my shrink be able to disconnect someone else?** Readers with 4 and 2 pages shared four
  published messages. The first sent `resize 1`, and the second got `bye cannot-pay`.
- **Should a reader that has closed keep its allowance for a minute?** One with 4096 pages did, when
  it closed with its own offer waiting. So did one that closed with 20,000 `next 60000` sent ahead on a
  quiet topic, though NOTES.md says that it has left. With 10,000 ahead, its pages came back at once.
- **Should any reader be able to stop a topic's `refuse` offers?** A stranger subscribed with one page
  and never read. Every offer over 4096 bytes was refused, and so was a small one after the first.

I also saw two things that the owner has already accepted. One 64 KiB `publish` wiped a 4-page
reader's `short=0` backlog, and 200 messages took 3.7 s to reach 1000 waiting readers.

### What else I tried
- 300 random runs of 500 steps over real sockets, against a model of my own with exact fractions:
  subscribes, resizes, publishes, waiting and forced offers, reads and closes, for up to 24 readers.
  Every reply and every `stats` agreed.
- Six readers resizing while four senders offered, with a SIGTERM in the middle, 20 times. The readers
  agreed on the order, none had a gap or a repeat, and everyone got `bye shutting-down`.
- Rule 8, with up to 15,000 `next`s ahead, 50 publishers or 1000 readers, and with forced offers.
- Resets behind waiting offers and `next`s, two 60 s waits in a row, and commands split across them.
- The edges of lines, names, numbers and options, CRLF, and topics that look like HTTP.
- A pool of a million pages, filled and then shrunk to one, and 4000 stalled readers.

I didn't try the quota for another machine's address, since everything stayed on loopback.
