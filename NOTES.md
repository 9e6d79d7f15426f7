# Notes

## Rules that must always hold
1. The charges add up exactly to the pages in use.
2. A page is freed when its last reader lets go, and no sooner.
3. If I could afford my whole backlog alone, I never lose a message because of someone else.
4. I'm never charged more than my allowance, and the allowances never add up to more than the pool,
   so nobody can use up the memory that I was promised.
5. I only lose anything when I can't pay, and then in the way that I chose: my oldest messages, or
   my connection.
6. I get my messages whole, once and in order, and I'm told how many I lost.
7. A message is stored once, and its cost is divided equally among those who have yet to read it.
8. If I'm waiting in `next` and could afford my backlog alone, I get my oldest message before a later
   one can take me past my allowance. So it goes for each `next` that I've sent straight after, for
   as long as my socket takes the replies.
9. A message that goes in with `short=0` sets off no loss. If all of my topic's messages went in that
   way, I never lose one or am disconnected for not paying, however slow I am and whatever other
   readers do.
10. An offer that's waiting, refused or withdrawn takes no page, changes no charge and reaches no
    reader. The broker keeps to its stated memory bounds however many are waiting.
11. An offer is never left waiting once it can go in or its time is up, and it goes in at most once.
    But a forced message may still wait for the broker to answer readers that have asked.
12. A `resize` that's refused changes nothing.
13. Pages that I hand back can be granted to anyone at once, and when I ask for more, only the extra
    pages have to be available.
14. Connections, open or finished, never hold more memory than README.md allows for `--max-clients`
    of them.
15. Whatever is ahead of my `refuse` offer, it doesn't go in once its time is up, and I'm told so
    promptly.
16. A `resize` never costs me or anyone else a message or a connection. One that's granted may end a
    `force` offer's wait, and any loss is then the forced message's.

## Other rules
- A client is one connection, reads one topic and doesn't sign in. So anyone who can connect may
  publish, subscribe and see everyone's charges.
- Allowances go to whoever asks first, even if that leaves none for anyone else.
- `publish` may overrun a reader, even with one large message, unless the reader has already asked
  for its messages (rule 8). It never waits for a client.
- There's no limit on a client's pace, or on delay.
- A message that's published to a topic with no readers isn't kept.
- An allowance is reserved in full, even while it's unused. It goes back to the pool when its
  connection ends, or at once when its reader hands it back or is disconnected for not paying.
- Another machine's address (for IPv6, its /48) may hold half of the pool across its connections, or
  the largest allowance if that's more. Clients on the broker's own machine have no such quota.
- A message counts as read when `next` takes it. It isn't sent again if the connection then fails.
- A reader that relies on sharing can lose more by its own `next`: the read raises the others' shares,
  and if they have to let go, its own share rises too. It still gets the message that it asked for.
- If memory or file descriptors are short, the broker takes fewer connections than `--max-clients`,
  and logs how many.
- At a full broker, a newcomer takes the place of a client that has gone five seconds without sending
  its first line, or less if many are doing so, and that client gets `bye server-full`. If there's
  none, the newcomer gets it.
- A loss ends a `next` that's waiting, with `none lost=N`.
- A reader may be silent between commands, or leave its replies unread, for as long as it likes. Any
  other connection is closed after a minute of either, and so is any that stalls that long in a
  command.
- However a connection ends, it counts against `--max-clients` until its replies are delivered, which
  means that the client's system has accepted them. Once the client has taken none for a minute, a
  reset discards them. For a reader, that minute starts no sooner than when its allowance goes back.
- A reader that's disconnected for not paying gets its last replies and `bye cannot-pay`, whatever it
  sends. Its input is discarded from then on, with any message that it was partway through sending.
- After a `bye` has been delivered, the broker discards input until the client closes or is quiet for
  a minute, or for four minutes at most. A new client that needs the place ends that early.
- A client that closes its sending side while `next` is waiting has left.
- If a message isn't followed by a line ending, it isn't published, and the reply is `bye too-long`.

## Other rules, for offers
- A reader is *short* if its whole backlog plus the offered message, in whole pages and with no
  sharing counted, exceeds its allowance. An offer goes in as soon as no reader of its topic is short,
  and a topic's offers go in in order of arrival.
- An offer waits up to MS from when it was read whole, and is then refused or forced, whatever is
  ahead of it. It holds up only its connection's later commands and its topic's later offers.
- A reader that's short when a forced message goes in is *lagging*, until a `next` of its own leaves
  or finds its backlog empty. Only a `refuse` offer waits for a lagging reader.
- A short reader can't make room if the message exceeds its whole allowance, or if it sent the offer.
  A `refuse` offer is then refused at once, and a `force` offer waits only for the others.
- Rule 8 holds for a forced message as for a `publish`, even if the reader is lagging. So it waits for
  the broker to answer that reader, but never for a client.
- An offer can't go in before any earlier publish that's waiting under rule 8, so only offers that
  came before such a publish can take the room ahead of it. Its time runs meanwhile, and it can be
  refused, with `short=0` if no reader is short. An offer with an MS of 0 gets one look, as it arrives.
- An offer is withdrawn by a shutdown, or when its sender is disconnected for not paying. Once a
  shutdown has begun, no offer goes in, even one that has room.
- Closing the sending side doesn't withdraw an offer. A reset does, within half a second, whatever
  it's waiting behind, and no offer goes in once the broker's system has had the reset.

## Other rules, for resizing
- A reader keeps its id, topic and policy, its count of lost messages, and whether it's lagging.
- The limits on an allowance are those of `subscribe`, with the new one counted in place of the old.
  Asking for the allowance that I have, or for less that still covers my backlog, always succeeds.
- I can't resize to less than both my present allowance and my backlog, however its messages went in
  and whoever shares them. I can once I've read enough.
- Waiting offers are judged by the new allowance at once. So a larger one can let an offer in, and a
  smaller one can leave me unable to make room for it.
