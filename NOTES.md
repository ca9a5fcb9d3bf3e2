# Notes

## Open questions about the spec
None.

## Rules that must always hold
1. My packets reach my partner, and nobody else, in the order that I sent them.
2. Every packet of mine is counted as delivered, dropped or waiting.
3. Packets are never relayed faster than the line, which is never left idle while they wait. A new
   speed holds from the next packet on.
4. In what's sent in turns, my call, within its share, goes ahead of a download. It doesn't lose
   packets because a download filled the memory, and nor does any pair within an equal share of it.
5. Pausing for an instant never earns a heavy flow extra turns, and no pair gets 6,000 bytes ahead
   of one that's waiting, in what's sent in turns.
6. A brief burst that fits in memory loses nothing, whatever speeds are set. A pair that keeps
   within its reserved rate, apart from one such burst, loses nothing early.
7. Any other flow that stays backed up loses packets more and more often, until it clears, whatever
   speeds are set.
8. A packet that's first in its queue, and covered by its allowance, is never passed over for one
   that isn't covered.
9. In any stretch of time, a pair sends no more from its allowance than its rate gives in that time,
   plus one full allowance, however it pauses or joins again.
10. Reservations never add up to more than three quarters of the line's speed, and one that was
    granted stands until the attendant changes it.
11. Setting the speed ends no pair, discards or reorders no packet, and resets no count.
12. Only the attendant can change the speed.

## Other rules

**The line**
- A pair's two directions share one queue, and both count against the one line speed.
- A packet counts as its datagram plus 28 bytes of IPv4 and UDP headers, on the line, in memory and
  against an allowance. IPv6 takes 20 bytes more, so `--kbit` has to allow for that.
- Answers such as `paired` skip the queues, and aren't limited or counted against the line.

**A change of speed**
- A speed that's too low for the reservations is refused, and the answer gives the least that would
  do. The relay keeps its old speed meanwhile, even if the real line is slower.
- It acts at once on all that goes by the speed: waiting packets, what counts as late, the interval,
  idle rounds and how much can be reserved. The packet that's on the line keeps its time.
- Whether a packet is part of a brief burst goes by the interval when it arrives. A burst is over
  once a packet has come too late for it, and no speed brings it back.
- A lower speed doesn't clear a flow whose burst is over. All that it has waiting at its next turn
  counts as late.
- A backed-up flow owes as many early drops as it would have when the line is next free, and the
  time from then to its next drop is scaled to the new interval.
- Each part of a pause is worth what the line could have carried at the speed that it had then. Its
  first 2 ms count for nothing, since the line makes them up.

**Turns**
- Each pair is granted 1,500 bytes a round, and can save up less than one more turn. It loses its
  savings if a packet that isn't small finds its queue empty.
- Within a round, calls that are under way go first, as README.md defines them. Among those, and
  then among the rest, the pair that has sent least in its turns, in this round and the last, goes
  first. A call that needs more than an equal share is treated like any heavy flow.
- A new pair gets its first turn when the round that's in progress ends.
- A pause never makes a flow a call, and never makes it light unless two rounds end during it. On a
  busy line that takes the others' turns. On an idle line, a round ends whenever the unused time
  adds up to a full packet's.

**Reservations**
- A reservation belongs to a name, whether or not a pair has it. It acts at once, also on packets
  that are waiting.
- Whoever joins first under a name has it, and any rate that's reserved for it. A booth that comes
  later gets `taken`.
- Its allowance starts empty, and grows at its rate up to 3,000 bytes or a tenth of a second's
  worth, whichever is more. A change of rate keeps it, cut to the new ceiling. Reserving 0 discards
  it.
- Among covered packets, the one that arrived first goes, with ties by name. It's paid for from the
  allowance alone, so it takes nothing from its pair's turn and doesn't make the pair heavier.
- When no packet is covered, reserved pairs take turns with the rest, which costs no allowance.
- Saved allowances are spent back to back. An unreserved call waits for all of them, which is 47 ms
  for each 3,000 bytes at 512 kbit/s.
- A 101st name is refused as one too many, whether or not its rate would fit. Reserving 0 is never
  refused, and a refusal changes nothing.
- An attendant's request has one space after each word, and the rest of the line is its token. Its
  form is checked before its token. A line of over 1,024 bytes gets no answer.
- A bad `--reserve` is reported by its position, so that its name stays out of the log.

**Drops**
- A packet is dropped by the same rules however it would have left, and that costs no allowance. A
  reservation holds no memory.
- A brief burst is whatever a flow sends within one interval (about 100 ms) of last being clear.
  It's all kept, however long it takes to drain. A flow is clear while it has 1,500 bytes or less
  waiting, and whenever one of its packets leaves without being late.
- A burst fits in memory if it fits beside what the others have waiting, or else in an equal share.
- A packet is late once it has waited 5 ms, or the time for one and a half full packets if that's
  longer. Early drops begin an interval after a flow's first burst has left, if it's still late.
  They're held off for as long as its queue shrinks by a quarter in each packet's wait. A second
  burst that comes before the flow has cleared isn't spared.
- A pair keeps within its reserved rate while a second allowance, full when the pair was last clear,
  could pay for each packet as it arrives. The first that it couldn't begins the one burst. That
  lasts an interval, and then the allowance is full again.
- A pair that has gone over its rate, or has sent anything without one, counts as over until it's
  clear. If a drop was held back for its rate, it comes at the pair's next turn.
- A flow that backs up again within 16 intervals of a drop still keeps its burst. Its drops then
  come as often as they did at half its earlier count.
- Nothing is dropped early unless more than 1,500 bytes of its flow are waiting behind it.
- When memory overflows, one of the pairs that hold more than an equal share loses its oldest
  packets. It's the one with the most, counting both what it holds and its excess.
- A pair's excess is what has arrived for it, up to 12,000 bytes. It goes down by what the pair's
  allowance pays for, and at the line's speed, in equal parts among the pairs that have any.
- With the tiniest packets, the process takes about five times `--memory`.

**Callers**
- Anyone who can reach the relay may pair up, and a pair's name is its only secret. Shares go to
  pairs, so someone with many pairs gets many shares.
- When either caller leaves or is silent for a minute, the pair ends and its waiting packets are
  dropped, even those of a burst.
- There may be 1,024 pairs, and one IPv4 address or IPv6 /64 may open 256 of them.
- A datagram that isn't a request gets no answer.
- A ticket is good for one address and port until the relay restarts. `send` has no ticket, so
  someone who can forge a caller's address and port can send in its name.
- At a shutdown, waiting packets are discarded and callers aren't told.

**Counts and delays**
- "Delivered" means handed to the system. Datagrams from a caller with no partner belong to no flow,
  and aren't counted. Nor are those that the system loses before the relay reads them.
- A packet that the system refuses isn't tried again. It has still used its time on the line, and
  any allowance that paid for it, and its wait counts in the delays.
- A send that the system holds up is given 20 ms, while every other caller waits, and then counts as
  refused.
- The plain queue is given the same packets at the same times, and ignores reservations. Its delay
  for a packet is counted when that arrives, and the real one when it leaves.
