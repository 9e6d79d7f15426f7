# Notes
README.md defines the terms that are used here.

## Rules that must always hold
1. The charges add up exactly to the pages in use.
2. A message is stored once, and its cost is divided equally among those who have yet to read it. A
   page is freed when its last reader lets go, and no sooner.
3. If I could afford my whole backlog alone, I never lose a message because of someone else.
4. I'm never charged more than my allowance, and the allowances never add up to more than the pool,
   so nobody can use up the memory that I was promised.
5. I only lose anything when I can't pay, and then in the way that I chose: my oldest messages, or
   my connection.
6. I get my messages whole, once and in order, and I'm told how many I lost.
7. If I'm waiting in `next` and could afford my backlog alone, I get my oldest message before a later
   one can take me past my allowance, whether that's published or forced, and even if I'm lagging. So
   it goes for each `next` that I've sent straight after, for as long as my socket takes the replies.
8. A message that goes in with `short=0` sets off no loss. If all of my topic's messages went in that
   way, I never lose one or am disconnected for not paying, however slow I am and whatever other
   readers do.
9. An offer that's waiting, refused or withdrawn takes no page, changes no charge and reaches no
   reader. Connections, open or finished, never hold more memory than README.md allows for
   `--max-clients` of them, however many offers are waiting.
10. An offer goes in at most once, and is never left waiting once it can go in or its time is up,
    except that a forced message may wait for the broker to answer readers under rule 7. Whatever is
    ahead of my `refuse` offer, it doesn't go in once its time is up, and I'm told so promptly.
11. A `resize` never costs me or anyone else a message or a connection, and one that's refused changes
    nothing. One that's granted may end a `force` offer's wait, and any loss is then the forced
    message's.
12. Pages that I hand back can be granted to anyone at once, and when I ask for more, only the extra
    pages have to be available.

## Other rules
### Allowances
- Allowances go to whoever asks first, even if that leaves none for anyone else. Each is reserved in
  full, even while it's unused.
- A reader that's disconnected for not paying gives its allowance back at that moment, even if its
  socket is blocked.
- Another machine's address (for IPv6, its /48) may hold half of the pool across its connections, or
  the largest allowance if that's more. Clients on the broker's own machine have no such quota.

### Messages and offers
- A message that's sent to a topic with no readers isn't kept.
- If a message isn't followed by a line ending, it isn't published, and the reply is `bye too-long`.
- A loss ends a `next` that's waiting, with `none lost=N`.
- A reader that relies on sharing can lose more by its own `next`: the read raises the others' shares,
  and if they have to let go, its own share rises too. It still gets the message that it asked for.
- An offer with an MS of 0 gets one look, as it arrives.
- No offer goes in once a shutdown has begun, even one that has room, or once the broker's system has
  had its sender's reset.

### Connections
- If memory or file descriptors are short, the broker takes fewer connections than `--max-clients`,
  and logs how many.
- At a full broker, a newcomer takes the place of a client that has gone five seconds without sending
  its first line, or less if many are doing so, and that client gets `bye server-full`. A client that
  has sent a command doesn't give way like this.
- A reader may be silent between commands, or leave its replies unread, for as long as it likes. Any
  other connection is closed after a minute of either, and so is any that stalls that long in a
  command.
- A client that closes its sending side while `next` is waiting has left.
- A reader's minute to take its last replies starts no sooner than when its allowance goes back.
- A reader's input is discarded once it's disconnected for not paying, with any message that it was
  partway through sending.
- After a `bye` has been delivered, the broker discards input until the client closes or is quiet for
  a minute, or for four minutes at most. A new client that needs the place ends that early.
