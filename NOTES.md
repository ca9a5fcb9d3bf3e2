# Notes

## Open questions about the spec
None.

## Rules that must always hold
1. My packets reach my partner, and nobody else, in the order that I sent them.
2. Every packet of mine is counted as delivered, dropped or waiting.
3. Packets are never relayed faster than the line, which is never left idle while they wait. A new
   speed holds from the next packet on.
4. In what's sent in turns, my call, within its share, goes ahead of a download. It doesn't lose
   packets because a download filled the memory, and nor does any pair within an equal share of it.
5. Pausing for an instant never earns a heavy flow extra turns, and no pair gets 6,000 bytes ahead
   of one that's waiting, in what's sent in turns.
6. A brief burst that fits in memory loses nothing, whatever speeds are set. A pair that keeps
   within its reserved rate, apart from one such burst, loses nothing early.
7. Any other flow that stays backed up loses packets more and more often, until it clears, whatever
   speeds are set.
8. A packet that's first in its queue, and covered by its allowance, is never passed over for one
   that isn't covered.
9. In any stretch of time, a pair sends no more from its allowance than its rate gives in that time,
   plus one full allowance, however it pauses or joins again.
10. Reservations never add up to more than three quarters of the line's speed, and one that was
    granted stands until the attendant changes it.
11. Setting the speed ends no pair, discards or reorders no packet, and resets no count.
12. Only the attendant can change the speed.

## Other rules
These add to README.md, and use its terms.

**The line**
- A packet counts the same on the line, in memory and against an allowance, whichever way it goes.
  IPv6 takes 20 bytes more than is counted, so `--kbit` has to allow for that.
- A new speed acts at once on what counts as late, the interval, idle rounds and how much can be
  reserved. Setting the speed that the line already has changes nothing.

**Turns**
- A pair loses its saved credit if a packet of over 400 bytes finds its queue empty.
- A pause never makes a pair a call, and never makes it light unless two rounds end during it. On an
  idle line, a round ends whenever the unused time adds up to a full packet's. Each part of that
  time counts at the speed that the line had then, apart from the first 2 ms, which it makes up.

**Reservations**
- A reservation acts at once, also on packets that are waiting. A change of rate keeps the
  allowance, cut to its new ceiling, and reserving 0 discards it.
- Among covered packets, the one that arrived first goes, with ties by name. It takes nothing from
  its pair's turn, and doesn't make the pair heavier. A packet that's sent in a turn, or is dropped,
  costs no allowance.
- A 101st name is refused as one too many, whether or not its rate would fit. Reserving 0 is never
  refused.
- A bad `--reserve` is reported by its position, so that its name stays out of the log.

**Drops**
- Each packet of a burst goes by the interval when it arrives. The first that comes too late ends
  the burst, and no speed brings it back. A burst fits in memory if it fits beside what the others
  have waiting, or else in an equal share.
- A packet is late once it has waited 5 ms, or the time for one and a half full packets if that's
  longer. Once a pair's burst is over, all that it has waiting at its first turn on a slower line is
  late too.
- A pair keeps within its reserved rate while a second allowance, full when the pair was last clear,
  could pay for each packet as it arrives. The first that it couldn't begins a grace period of one
  interval, which is the one burst of rule 6, and then that allowance is full again. A pair that
  goes beyond it after that, or sends anything without a rate, is over its rate until it's clear. A
  drop that was held back then comes at its next turn, even if an allowance covers the packet.
- If a pair backs up again within 16 intervals of a drop, it keeps its burst, and its drops then
  come as often as they did at half its earlier count.
- At a change of speed, a backed-up pair owes as many early drops as it would have when the line is
  next free, and the time from then to its next drop is scaled to the new interval.
- A pair's excess grows by each packet that arrives for it. It goes down by what the pair's
  allowance pays for, and at the line's speed, in equal parts among the pairs that have any.
- Drops for room stop as soon as what's waiting fits. With the tiniest packets, the process takes
  about five times `--memory`.

**Callers and the attendant**
- There may be 1,024 pairs, and one IPv4 address or IPv6 /64 may open 256 of them.
- A datagram that isn't a request gets no answer.
- A ticket is good for one address and port until the relay restarts.
- An attendant's request has one space after each word, and the rest of the line is its token. Its
  form is checked before its token.
- At a shutdown, waiting packets are discarded and callers aren't told.

**Counts and delays**
- A new pair starts with no counts and no delays, whoever had its name before.
- "Delivered" means handed to the system. Datagrams from a caller with no partner aren't counted.
- A packet that the system refuses, or holds up for 20 ms, counts as failed and isn't tried again.
  It has still used its time on the line and any allowance, and its wait counts in the delays.
- The plain queue's delay for a packet is counted when that arrives, and the real one when it
  leaves. The plain queue ignores reservations.
