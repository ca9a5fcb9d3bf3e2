# Notes

## Open questions about the spec
- **Do a pair's two directions share one queue?** The spec says "a queue for each pair", so they
  do, and both count against the one line speed. A line with separate speeds up and down isn't
  modeled.
- **How brief is a brief burst?** We take it as whatever a flow sends within one interval (about
  100 ms) of last being clear. It's all kept, however long it takes to drain. The usual CoDel would
  cut such a burst on a slow line. A flow is clear while it has 1,500 bytes or less waiting, and
  whenever one of its packets leaves without being late.
- **When has a flow stayed backed up, and not just had a burst?** What follows a burst is spared
  while the queue shrinks by a quarter in each packet's wait. A second burst that comes before the
  flow has cleared isn't: at 512 kbit/s, two of 50 full packets a second apart lose 10. Sparing
  every burst would let a download that sends in bursts keep its queue for good.
- **When does a burst fit in memory?** We take it as fitting beside what the others have waiting, or
  else in an equal share of the memory. One that overflows the memory while it holds the most loses
  packets, though it would have fitted alone.
- **How long is "an instant"?** A pause never makes a flow light unless two rounds end during it. On
  a busy line that takes the others' turns. On an idle line, a round ends whenever the unused time
  adds up to a full packet's (23 ms at 512 kbit/s), as if a download had taken that turn.
- **Is a call light if it needs more than an equal share?** We treat it like any heavy flow. At 512
  kbit/s, a call of 80 kbit/s beside ten downloads waits 0.4 s and loses over a quarter of its
  packets. A reserved rate would protect it, but the relay would have to be told which pairs get
  one.
- **What counts against the line's speed?** Only relayed packets, each with IPv4's headers. IPv6
  takes 20 bytes more, which is a tenth of a voice packet, so `--kbit` has to allow for it. Answers
  such as `paired` skip the queues and aren't limited, so a stranger's flood of requests brings a
  flood of answers. Limiting those would let the same flood keep callers from joining.
- **Should a pair outlive its callers until its queue is empty?** It doesn't. A burst that takes
  over a minute to drain loses its tail unless both callers keep speaking, and so does one whose
  sender leaves. Otherwise the relay could go on sending to an address that someone else now has.
- **Does a datagram that the system loses have to be counted?** The relay never sees it, so it
  isn't. That happens when the socket's buffer overflows, and it can cost any caller packets.
- **What would a plain queue have been sent?** We assume the same packets at the same times. A
  download that slows down when it loses packets would really have pushed a plain queue harder, so
  the comparison is kind to the plain queue.
- **Who may use the relay?** The spec names no accounts, so anyone who can reach it may pair up, and
  a pair's name is its only secret. Shares go to pairs, so someone with many pairs gets many shares.

## Rules that must always hold
1. My packets reach my partner, and nobody else, in the order that I sent them.
2. Every packet of mine is counted as delivered, dropped or waiting.
3. Packets are never relayed faster than the line, which is never left idle while they wait.
4. My call goes ahead of a download, and doesn't lose packets because a download filled the memory.
5. Pausing for an instant never earns a heavy flow extra turns.
6. A brief burst that fits in memory loses nothing.
7. A flow that stays backed up loses packets more and more often, until it clears.

## Other rules
- A packet counts as its datagram plus 28 bytes of IPv4 and UDP headers, on the line and in memory.
  With the tiniest packets, the process takes about five times `--memory`.
- Each pair is granted 1,500 bytes a round, and can't save up its turns.
- Within a round, the pair that has sent least in this round and the last goes first. So a call that
  has been using about a third of the line or more can wait for one turn of each new download.
- A new pair gets its first turn when the round that's in progress ends.
- A packet is late once it has waited 5 ms, or the time for one and a half full packets if that's
  longer. Early drops begin an interval after a flow's first burst has left, if it's still late.
  They're held off for as long as its queue shrinks by a quarter in each packet's wait.
- A flow that backs up again within 16 intervals of a drop still keeps its burst. Its drops then
  come as often as they did at half its earlier count.
- Nothing is dropped early unless more than 1,500 bytes of its flow are waiting behind it.
- When memory overflows, the pair that holds the most loses its oldest packets.
- When either caller leaves or is silent for a minute, the pair ends and its waiting packets are
  dropped.
- There may be 1,024 pairs, and one IPv4 address or IPv6 /64 may open 256 of them.
- "Delivered" means handed to the system. Datagrams from a caller with no partner belong to no flow,
  and aren't counted.
- A packet that the system refuses isn't tried again. It has still used its time on the line, and
  its wait counts in the delays.
- A send that the system holds up is given 20 ms, while every other caller waits, and then counts as
  refused.
- A datagram that isn't a request gets no answer.
- A ticket is good for one address and port until the relay restarts. `send` has no ticket, so
  someone who can forge a caller's address and port can send in its name.
- The plain queue's delay for a packet is counted when it arrives, and the real one when it leaves.
- At a shutdown, waiting packets are discarded and callers aren't told.
