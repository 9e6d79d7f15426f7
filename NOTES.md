# Notes

## Open questions about the spec
- **Who reads a message?** The spec doesn't say. Here a message goes to the readers of its topic,
  and a connection reads one topic, so a flood on one topic can't push out another's messages. A
  client that wants two topics opens two connections, each with its own allowance.
- **May a publisher overrun a reader?** Here it may, unless the reader has already asked for its
  messages (rule 8). Publishers never wait for a client, and a new message counts toward a reader's
  "whole backlog". So a flood, or one message that's larger than a reader's allowance, can cost that
  reader its backlog or its connection.
- **Who is a client?** The spec has no sign-in, so anyone who can connect may publish, subscribe and
  see everyone's charges. One client on the broker's machine, or two on others, can also reserve the
  whole pool and keep it, and then nobody else can subscribe.

## Rules that must always hold
1. The charges add up exactly to the pages in use.
2. A page is freed when its last reader lets go, and no sooner.
3. If I could afford my whole backlog alone, I never lose a message because of someone else.
4. I'm never charged more than my allowance, and the allowances never add up to more than the pool,
   so nobody can use up the memory that I was promised.
5. I only lose anything when I can't pay, and then in the way that I chose: my oldest messages, or
   my connection.
6. I get my messages whole, once and in order, and I'm told how many I lost.
7. A message is stored once, and its cost is divided equally among those who have yet to read it.
8. If I'm waiting in `next` and could afford my backlog alone, I get my oldest message before a later
   one can take me past my allowance. So it goes for each `next` that I've sent straight after, for
   as long as my socket takes the replies.

## Other rules
- A message that's published to a topic with no readers isn't kept.
- An allowance is reserved in full, even while it's unused. It goes back to the pool when its
  connection ends, or at once when its reader is disconnected for not paying.
- Another machine's address (for IPv6, its /48) may hold half of the pool across its connections, or
  the largest allowance if that's more. Clients on the broker's own machine have no such quota.
- A message counts as read when `next` takes it. It isn't sent again if the connection then fails.
- A reader that relies on sharing can lose more by its own `next`: the read raises the others' shares,
  and if they have to let go, its own share rises too. It still gets the message that it asked for.
- If memory or file descriptors are short, the broker takes fewer connections than `--max-clients`,
  and logs how many.
- A loss ends a `next` that's waiting, with `none lost=N`.
- A reader may be silent between commands, or leave its replies unread, for as long as it likes. Any
  other connection is closed after a minute of either, and so is any that stalls that long in a
  command.
- A reader that's disconnected for not paying has a minute to take its last replies and its `bye`.
- A client that closes its sending side while `next` is waiting is taken to have left.
- If a message isn't followed by a line ending, it isn't published, and the reply is `bye too-long`.
