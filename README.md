# Short queues on slow lines

A UDP relay that keeps voice calls quick while downloads share the same slow line. It sends no
faster than the line, keeps a queue for each pair of callers, serves the lightest first, and drops
more and more often from a pair that stays backed up. It's a variant of FQ-CoDel.

## Running it

    stet build
    export ATTENDANT_TOKEN=$(od -An -N16 -tx1 /dev/urandom | tr -d ' ')
    tmp/main --listen 127.0.0.1:9000 --attendant 127.0.0.1:9001 --kbit 512 &

Set `--kbit` a little under the line's real speed, so that the queue forms here and not in the
modem. The attendant can [change it](#changing-the-speed) later. `--memory` is how many bytes may
wait (1,000,000), and `--round-trip` is how long senders take to notice a loss (100ms; try 600ms on
a satellite link). Nothing is saved, so give each [reservation](#reserving-a-rate) that should
outlast a restart as `--reserve NAME=KBIT`.

On Linux, set `net.core.rmem_max` to at least 1048576, so that the system has room for a burst until
the relay reads it.

## Calling

Each datagram is one message. Two callers who join with the same name become a pair.

| Send | Get back |
|-|-|
| `join NAME TICKET` | `waiting`, or `paired`, which both callers get. Or else `taken` (two others have the name), `busy` (you're in another pair) or `full` |
| `send PAYLOAD` | Nothing, and your partner gets `data PAYLOAD`. With no partner, you get `alone` |
| `leave TICKET` | `ended`, which both callers get |

A name is 1 to 32 letters, digits, `-`, `_` or `.`. A payload is any bytes, up to 1,467. A ticket
proves your address: send 16 zeros at first, and the relay answers `use TICKET` with the right one.
Each caller has to `send`, or `join` again, at least once a minute. In bash:

    exec 3<>/dev/udp/127.0.0.1/9000 4<>/dev/udp/127.0.0.1/9000
    hear() { dd bs=2000 count=1 status=none; echo; }
    for caller in 3 4; do
      printf 'join call 0000000000000000' >&$caller
      offer=$(hear <&$caller)
      printf "join call ${offer#use }" >&$caller
      hear <&$caller            # waiting, and then paired
    done
    printf 'send hello' >&3
    hear <&4                    # data hello

## How long a call waits

A packet is small if its payload is 367 bytes or less, which is 400 on the line. A call is under way
once it has sent 3,000 bytes in small packets without using up its turn. It then waits only for the
packet that's on the line, and for other calls and reservations, whatever size the downloads'
packets are. That needs a margin under its equal share:

    kbit ≤ speed / (pairs + ½) × (1 − bunch / 3000)

`pairs` counts those that are sending, with the call. `bunch` is the bytes that the call sends at
once: one packet, or two if both callers speak, each with 33 bytes added to its payload. Take any
reserved rates off `speed` first. At 256 kbit/s beside eight downloads, an equal share is 28.4, and
a call with payloads of 32 bytes may send 26.3.

The call gets through a long round on credit that it has saved. That takes a moment on a quiet line.
One that joins a busy line only saves what it leaves of its share, so near the margin it can lag for
its first several seconds. A [reservation](#reserving-a-rate) avoids both limits.

## When memory is full

Room is made by a pair that holds more than an equal share of `--memory`. Of those, it's the one
with the most, counting what it holds and up to 12,000 bytes that it has sent beyond its share of
the line. So a light pair keeps its packets even if each download holds only one.

That has limits once a share is less than what the light pair has waiting. It can still lose one:
- if every other pair is within its share of the memory, as downloads of small packets can be
- before the downloads have sent more than their share of the line, or if they never do
- if it has more than three full packets waiting, and more than each download.

To rule those out, give `--memory` 1,500 bytes for each pair, times the most full packets that a
light pair may have waiting.

## The attendant's report

Send `report TOKEN` to the TCP port. The token isn't encrypted, so keep that port local.

    exec 5<>/dev/tcp/127.0.0.1/9001; echo "report $ATTENDANT_TOKEN" >&5; cat <&5

Here's three seconds of a call at 512 kbit/s, beside a download that ignores its losses:

    pair      received  delivered  waiting  early  no-room  failed  mean-ms  worst-ms  plain-mean-ms  plain-worst-ms  plain-dropped  reserved-kbit  reserved-sent
    call           150        150        0      0        0       0     11.8      24.3         2216.4          4430.2              0              0              0
    download       300        155        0    145        0       0    864.9    1186.4         2228.5          4453.6              0              0              0
    (all)          450        305        0    145        0       0    445.3    1186.4         2224.4          4453.6              0              0              0

`early`, `no-room` and `failed` are the dropped packets: from a standing queue, from full memory,
and those that were too large, outlived their pair or were refused by the system. The `plain`
columns say what one first-in, first-out queue with the same speed and memory would have done.
`reserved-kbit` is the name's reserved rate, and `reserved-sent` counts the packets that its
allowance paid for, even if the system then refused them. `(all)` includes pairs that have ended,
and reservations that no pair is using.

## Changing the speed

When the real line slows down or recovers, send `speed KBIT TOKEN` to the same TCP port, with a KBIT
from 1 to 1000000. The answer is `ok`, and no call or count is lost. A restart goes back to
`--kbit`.

    exec 5<>/dev/tcp/127.0.0.1/9001; echo "speed 256 $ATTENDANT_TOKEN" >&5; cat <&5

It acts at once, also on packets that are waiting. The one that's already on the line keeps its
time, which at 1 kbit/s can be 12 seconds.

The plain queue uses the new speed for packets that arrive afterwards. Those that it already holds
keep their times, so around a change the `plain` columns aren't quite what a real queue would give.

Reservations have to stay within three quarters of the speed. If they wouldn't, the answer is
`error: reservations need a speed of at least N kbit`, and nothing changes. Lower or end a
reservation, and then ask again.

## Reserving a rate

A call that needs more than an equal share is treated as a download, unless its name has a reserved
rate. Send one of these to the same TCP port:

| Send | Get back |
|-|-|
| `reserve NAME KBIT TOKEN` | `ok`. Or else `error: too many reservations`, or `error: only N kbit free`, where N is the most that this name could have |
| `reservations TOKEN` | A line `NAME KBIT` for each, and then `(free) N` |

KBIT is for both directions together, and 0 ends the reservation. Up to 100 names can have three
quarters of the line's speed between them. Each `--reserve NAME=KBIT` acts as that request, in
order, at the start, and the relay exits with 2 if one is malformed or refused. Whoever joins under
the name gets its rate, so choose one that's hard to guess.

A reservation earns an allowance of bytes at its rate, and can save up 3,000 or a tenth of a
second's worth, whichever is more. A packet that the allowance covers goes ahead of all others. The
pair takes its turns as well, and the others get whatever it doesn't use.

A pair that keeps within its rate, apart from one brief burst, loses nothing early, however slowly
its queue drains. Its packets may come in bunches of up to a full allowance. Any other pair keeps
the burst itself, but what it sends next is only spared while its queue shrinks by a quarter in each
packet's wait. So it has to slow down to three quarters of what the line gives it, or less.

To work out a call's rate, add 33 bytes to each payload: 5 for `send `, and 28 for the headers.

    kbit = (payload + 33) × 8 × packets a second from both callers / 1000

If each caller sends 172 bytes every 20 ms, that's 205 × 8 × 100 / 1000 = 164. Reserve a little
more, so that the allowance fills up again after packets come in a bunch:

    exec 5<>/dev/tcp/127.0.0.1/9001; echo "reserve booth1 170 $ATTENDANT_TOKEN" >&5; cat <&5

## What's proved

These rules are proved a stage at a time. That the stages add up to what callers and the attendant
see is only tested. [REVIEWS.md](REVIEWS.md) has the known gaps.

**Order and counts**
- A payload that isn't too large is queued once, unchanged, for its sender's partner. It joins the
  back of its pair's queue, and packets only leave from the front. One that leaves is sent as it is,
  to whoever has that partner's seat, and is counted as unsent if the system refuses it.
- In every row of the report, the packets received equal those delivered, dropped and waiting. Early
  drops and drops for room each go in their own count.
- When a queue is closed, its counts are kept for the total. One that's opened again has no counts
  and no delays.

It's only tested that a queue is closed whenever its pair ends, that each row shows its own pair's
counts, and that `(all)` adds them up with those of ended pairs.

**The line and the turns**

Pairs share the line in rounds. Each round gives a pair one turn, which is credit for 1,500 bytes. A
new pair has none until the next round, and a pair can save less than one turn. The less that a pair
has sent in its turns, in this round and the last, the lighter it is.

- The queues start with `--kbit`, `--memory` and `--round-trip` just as they were given.
- Whenever the loop asks, a packet is released exactly if the line is free and one is waiting. In
  any stretch of time, that's no more than the line carries in that time and 2 ms, plus one packet.
  If the speed changes in that time, the proof goes by the highest. That the loop asks on time is
  only tested. Answers such as `paired` aren't limited.
- In turns, a call that's under way, and has credit for its next packet, is only passed over for
  another. Among calls, and among the rest, a pair with credit is never passed over for a heavier
  one, counting the packet that each would send. That a call within the margin has that credit is
  only tested.
- While one pair has packets waiting, no other gets 6,000 bytes ahead of it in what's sent in turns,
  however it pauses. That leaving and joining again gains no turns is only tested.
- Asking for a packet when none is due changes nothing. An arrival gives nobody credit and makes
  nobody lighter, unless a full packet's worth of idle time has added up. A round that ends then
  gives every pair just one turn. Idle time adds up at the line's speed, and a change of speed
  keeps what a pause has been worth so far. That each round uses up just one packet's worth is only
  tested.

**Changing the speed**
- Only the attendant can set the speed. It's refused only if the reservations would be over three
  quarters of it. A refusal changes nothing, and nor does the speed that it already has.
- The packet that's on the line keeps its time, and each later one takes the new speed's. The plain
  queue, the limit on reservations and the interval (see Drops) all go by the new speed too.
- Every pair keeps its waiting packets in their order, and its counts, delays, turn and allowance.
  That its callers stay paired and are told nothing is only tested.

**Reservations**
- A packet that's first in its queue, and covered by its allowance, is never passed over for one
  that isn't covered or that arrived later. Ties go by name.
- It costs its allowance just its own size, takes nothing from a turn, makes nobody heavier and is
  counted once in `reserved-sent`. A drop costs no allowance, and nor does a turn.
- An allowance starts empty, and grows at its rate up to its ceiling. A change of rate keeps it, cut
  to the new ceiling.
- In any stretch of time while its name stays reserved, a pair sends no more from its allowance than
  its rate gives in that time, plus one full allowance, however it pauses or joins again. If the
  rate changes in that time, the proof goes by the highest.
- The rates never add up to more than three quarters of the speed. A rate is refused only if it's
  for a 101st name or doesn't fit, and a refusal changes nothing.
- A rate stands until that name is reserved again, which only `--reserve` and the attendant can do.

**Drops**

An interval is `--round-trip` plus the time for two full packets. An equal share is `--memory`
divided among all the pairs, even idle ones and callers who are waiting for a partner.

- The waiting packets never exceed `--memory`. None is dropped for room unless memory overflows and
  its pair holds more than an equal share. No other pair is then left over its share with more than
  that one had, counting what each has sent beyond its share of the line. Less than a full packet's
  room is left unused. Working out the share of the line is only tested, and so is that a light pair
  loses nothing as a result.
- A burst is all that a pair sends within an interval, beginning when it has 1,500 bytes or less
  waiting. None of it is dropped early or for room, whatever the pair lost before and whatever the
  others do, as long as the pair's queue fits in the free memory or in an equal share. Each packet
  goes by the interval when it arrives, and the first that comes too late ends the burst. If the
  pair ends, what's still waiting is lost.
- A change of speed neither cuts a burst nor brings back one that's over. Once a pair's burst is
  over, all that it has waiting at its first turn on a slower line counts as late.
- Each packet is set against its name's reserved rate, and a pair with none is always over it. A
  pair loses nothing early until it's found to be over. It's only tested that a pair which keeps
  within its rate, apart from one burst, is never found to be over.
- A pair is backed up if its next packet came after its burst, is late, and has over 1,500 bytes
  behind it. Its first drop is then set for an interval later, unless its queue shrank by a quarter
  while that packet waited. If it's still backed up at its next turn after that time, it loses a
  packet, unless it's within a reserved rate. After the nth drop, the next is due an interval / √n
  later.

That last rule is proved a packet at a time. The rate over a whole run is only tested, as are where
n starts and moving the next drop's time when the speed changes. So is that a backed-up pair loses
packets in every interval, a few at a time, whatever the speeds.

**Callers**
- A caller's partner is someone else who joined under the same name. No newcomer takes a seat, and
  ending a pair frees just its own two. A free caller is only refused a seat if two others have that
  name, or a limit on pairs is reached.
- Callers are sent nothing but queued packets, the protocol's fixed words and their own tickets.
- Joining and leaving wait for the check of a ticket, and each of the attendant's requests for the
  check of a token. That those checks refuse a wrong one is only tested. `send` has no ticket, so
  someone who can forge a caller's address and port can send in its name.

No index or sum in the relay's own code can fail, apart from 64-bit counts of packets. The proofs
about whole runs are in src/runs/.

## What's checked as it runs

That each pair has a queue, that a packet's recipient is still seated, and that callers have IP
addresses. The relay stops if one of those is false.

## What's only tested

- That the report agrees with what callers sent and their partners got. src/traffic.tests plays
  drawn traffic through the real main, with both directions, every kind of drop, and pairs that end
  and join again.
- The delays and the plain queue's figures, which src/delays.tests sets against every packet's wait,
  and the table's layout.
- That a sender like TCP keeps the line busy with a short queue, and how long a wait counts as late.
- That a pair which goes on evenly after a burst, in small packets and within half its share, loses
  nothing, and that one which keeps its queue standing is soon dropped from.
- That a call which is under way, and within the margin, waits for one packet at most, whatever size
  the downloads' packets are and whenever they start.
- That a pair within its share of the line loses nothing for room, beside downloads of large packets
  that each send more than theirs. src/room.tests plays drawn ones in a small memory.
- That a reserved call beside seven downloads loses nothing and waits 27 ms at most, and the rates
  that reserved and unreserved downloads get. src/booths.tests plays those through the real main.
- The list of reservations, the report's two columns for them, and that the plain queue ignores
  them. src/ledger.tests sets drawn traffic against a plain ledger of allowances.
- When packets leave around a change of speed, the plain queue's figures for them, and that a call
  beside two downloads loses nothing when it's halved. src/speeds.tests plays those through the real
  main.
- That a drained queue gives back its memory, and how long a held-up send delays the others.
- Reading requests and `--reserve`, which answer each gets, timeouts, the options' defaults and the
  exit codes.
- That an outsider's answers don't depend on other pairs' names or packets, and that those and the
  token stay out of the log.

test/run.stet runs the built relay on real sockets, with up to its 1,024 pairs and 100 reservations.

Nothing checks how much memory the process takes, or how many datagrams a second it can read.
