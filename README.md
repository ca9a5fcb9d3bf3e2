# Short queues on slow lines

A UDP relay that keeps voice calls quick while downloads share the same slow line. It sends no
faster than the line, keeps a queue for each pair of callers, serves the lightest first, and drops
more and more often from a pair that stays backed up. It's a variant of FQ-CoDel.

## Running it

    stet build
    export ATTENDANT_TOKEN=$(od -An -N16 -tx1 /dev/urandom | tr -d ' ')
    tmp/main --listen 127.0.0.1:9000 --attendant 127.0.0.1:9001 --kbit 512 &

Set `--kbit` a little under the line's real speed, so that the queue forms here and not in the
modem. `--memory` is how many bytes may wait (1,000,000), and `--round-trip` is how long senders
take to notice a loss (100ms; try 600ms on a satellite link). Nothing is saved.

## Calling

Each datagram is one message. Two callers who join with the same name become a pair.

| Send | Get back |
|-|-|
| `join NAME TICKET` | `waiting`, or `paired`, which both callers get. Or else `taken` (two others have the name), `busy` (you're in another pair) or `full` |
| `send PAYLOAD` | Nothing, and your partner gets `data PAYLOAD`. With no partner, you get `alone` |
| `leave TICKET` | `ended`, which both callers get |

A name is 1 to 32 letters, digits, `-`, `_` or `.`. A payload is any bytes, up to 1,467. A ticket
proves your address: send 16 zeros at first, and the relay answers `use TICKET` with the right one.
Each caller has to `send`, or `join` again, at least once a minute. In bash:

    exec 3<>/dev/udp/127.0.0.1/9000 4<>/dev/udp/127.0.0.1/9000
    hear() { dd bs=2000 count=1 status=none; echo; }
    for caller in 3 4; do
      printf 'join call 0000000000000000' >&$caller
      offer=$(hear <&$caller)
      printf "join call ${offer#use }" >&$caller
      hear <&$caller            # waiting, and then paired
    done
    printf 'send hello' >&3
    hear <&4                    # data hello

## The attendant's report

Send `report TOKEN` to the TCP port. The token isn't encrypted, so keep that port local.

    exec 5<>/dev/tcp/127.0.0.1/9001; echo "report $ATTENDANT_TOKEN" >&5; cat <&5

Here's three seconds of a call at 512 kbit/s, beside a download that ignores its losses:

    pair      received  delivered  waiting  early  no-room  failed  mean-ms  worst-ms  plain-mean-ms  plain-worst-ms  plain-dropped
    call           150        150        0      0        0       0     11.8      24.3         2216.4          4430.2              0
    download       300        155        0    145        0       0    864.9    1186.4         2228.5          4453.6              0
    (all)          450        305        0    145        0       0    445.3    1186.4         2224.4          4453.6              0

`early`, `no-room` and `failed` are the dropped packets: from a standing queue, from full memory,
and those that were too large, outlived their pair or were refused by the system. The `plain`
columns say what one first-in, first-out queue with the same speed and memory would have done.
`(all)` includes pairs that have ended.

## What's proved

- A packet joins the back of its pair's queue, and packets only leave from the front.
- For each pair, the packets received equal those delivered, dropped and waiting.
- A packet is released exactly when the line is free and one is waiting. The line is then busy for
  as long as that packet takes, less up to 2 ms that makes up for a late timer.
- A pair with credit for its next packet is never passed over for one that has lately sent more,
  counting the packet that each would send.
- While one pair has packets waiting, no other gets 6,000 bytes ahead of it, however it pauses.
- The waiting packets never exceed `--memory`. None is dropped for room unless memory overflows and
  its pair holds more than an equal share.
- A packet isn't dropped early if it came within an interval (the round trip, plus the time for two
  full packets) of its pair's queue being clear. After the nth drop, the next is due that
  interval / √n later.
- A caller's partner is someone else who joined under the same name, and no newcomer takes a seat.
- No index or sum in the relay's own code can fail, apart from 64-bit counts of packets. A few
  assumptions, such as that each pair has a queue, are checked as it runs.

## What's only tested

- That a whole burst survives, that a standing queue does start to lose packets, and that a sender
  like TCP then keeps the line busy with a short queue.
- That a call beside a download waits for one packet at most.
- The protocol, tickets, limits and timeouts, and the loop that moves datagrams between the socket
  and the queues.
- Which column a packet is counted in, the totals, the delays and the plain queue's figures.

test/run.stet runs the built relay on real sockets, with up to its 1,024 pairs.
