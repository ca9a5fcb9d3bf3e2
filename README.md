# Short queues on slow lines

On a slow line, such as a community telecenter's, one large download can make every voice call lag
by seconds. This UDP relay keeps the calls quick. It sends no faster than the line, lets light
traffic pass heavy traffic, and drops more and more often from whoever keeps a long queue, so that
they slow down. It's a variant of FQ-CoDel.

A **caller** is any program that sends packets through the relay, whether for a call or a download.
Two callers who join under the same name are a **pair**. Each gets the other's packets, and each
pair has one queue for both directions. The **attendant** is the person who runs the relay, and can
read its report, change its speed and reserve part of the line for a name.

## Try it

Run this in bash, from the project's folder. It starts a relay for a line of 512 kbit/s, sends a
call and a download through it for about three seconds, and prints the attendant's report.

```bash
stet build
export ATTENDANT_TOKEN=$(od -An -N16 -tx1 /dev/urandom | tr -d ' ')
exec 9< <(exec tmp/main --listen 127.0.0.1:9000 --attendant 127.0.0.1:9001 --kbit 512)
relay=$!
head -n 1 <&9  # The relay prints a line once it's listening.

# Each of these four sockets is a caller, which asks for a ticket and then joins with it.
exec 3<>/dev/udp/127.0.0.1/9000 4<>/dev/udp/127.0.0.1/9000
exec 5<>/dev/udp/127.0.0.1/9000 6<>/dev/udp/127.0.0.1/9000
hear() { dd bs=2000 count=1 status=none <&$1; echo; }
join_as() {
  printf "join $2 0000000000000000" >&$1
  offer=$(hear $1)
  printf "join $2 ${offer#use }" >&$1
  hear $1
}
join_as 3 call; join_as 4 call          # waiting, paired
join_as 5 download; join_as 6 download  # waiting, paired
printf 'send hello' >&3; hear 4         # data hello

# Every 20 ms the call sends one small packet, and the download sends three large ones.
for _ in {1..150}; do
  printf 'send %167s' voice >&3
  for _ in 1 2 3; do printf 'send %967s' file >&5; done
  sleep 0.02
done

attend() { exec 7<>/dev/tcp/127.0.0.1/9001; echo "$* $ATTENDANT_TOKEN" >&7; cat <&7; }
attend report
kill $relay  # Leave this out to try the attendant's other requests.
```

The figures vary from run to run:

    pair      received  delivered  waiting  early  no-room  failed  mean-ms  worst-ms  plain-mean-ms  plain-worst-ms  plain-dropped  reserved-kbit  reserved-sent
    call           151        151        0      0        0       0      7.6      15.2         2059.8          4149.5              0              0              0
    download       450        183      174     93        0       0    794.9    1296.9         2092.3          4183.9              0              0              0
    (all)          601        334      174     93        0       0    439.0    1296.9         2084.1          4183.9              0              0              0

The call lost nothing and waited 15 ms at worst, where one plain queue would have held it for four
seconds. The download sent more than the line could carry, and lost 93 packets early.

## Options

| Option | What it sets |
|-|-|
| `--listen HOST:PORT` | This is where callers send their datagrams. |
| `--attendant HOST:PORT` | This is where the attendant connects, over TCP. Keep it local, since the token isn't encrypted. |
| `--kbit KBIT` | This is the line's speed. Set it a little under the real speed, so that the queue forms here and not in the modem. |
| `--memory BYTES` | This is how many bytes may wait in all. The default is 1,000,000. |
| `--round-trip TIME` | This is how long senders take to notice a loss. The default is `100ms`. Try `600ms` on a satellite link. |
| `--reserve NAME=KBIT` | Each of these [reserves a rate](#reserving-a-rate) at the start, in order. The relay exits with 2 if one is malformed or refused. |

`ATTENDANT_TOKEN` has to be set too. Nothing is saved, so a restart goes back to these options. On
Linux, set `net.core.rmem_max` to at least 1048576, so that the system has room for packets until
the relay reads them.

## What callers send

Each datagram is one message.

| Send | Get back |
|-|-|
| `join NAME TICKET` | `waiting`, or `paired`, which both callers get. Or else `taken` (two others have the name), `busy` (you're in another pair) or `full` |
| `send PAYLOAD` | Nothing, and your partner gets `data PAYLOAD`. With no partner, you get `alone` |
| `leave TICKET` | `ended`, which both callers get |

A name is 1 to 32 letters, digits, `-`, `_` or `.`. A ticket proves your address: send 16 zeros at
first, and the relay answers `use TICKET` with the right one. Each caller has to `send`, or `join`
again, at least once a minute, or its pair ends.

A payload is any bytes, up to 1,467. A packet counts as its payload plus 33 bytes, which is 5 for
`send ` and 28 for the IPv4 and UDP headers. So a **full packet** is 1,500 bytes.

## How the line is shared

Pairs share the line in **rounds**. In each round a pair gets one **turn**, which is the right to
send 1,500 bytes. What it may still send is its **credit**, and it can save less than one turn of
that for later. A round ends when no pair has credit for its next packet, and a new pair has no
credit until then. Within a round the **lighter** pair goes first, which is the one that has sent
less in its turns in this round and the last, counting its next packet.

Calls go ahead of the rest. A pair is a **call under way** once it has sent 3,000 bytes in packets
of 400 bytes or less (payloads up to 367), without running out of credit. It then waits only for the
packet that's on the line, and for other calls and reservations, as long as it keeps within this
margin of its equal share:

    kbit ≤ speed / (pairs + ½) × (1 − bunch / 3000)

`pairs` counts those that are sending, with the call. `bunch` is the bytes that the call sends at
once: one packet, or two if both callers speak. Take any reserved rates off `speed` first. At 256
kbit/s beside eight downloads, an equal share is 28.4, and a call with payloads of 32 bytes may send
26.3. A call that needs more than an equal share is treated as a download, unless it has a [reserved
rate](#reserving-a-rate).

## When packets are dropped

**A pair that keeps a standing queue loses packets early,** before memory is full. The relay goes by
an **interval**, which is `--round-trip` plus the time for two full packets. A pair is **clear**
while it has 1,500 bytes or less waiting, and whenever one of its packets leaves on time. All that
it sends within an interval of being clear is a **burst**, which is never dropped early.

A pair is **backed up** if its next packet came after its burst, is late, and has over 1,500 bytes
behind it. Its first drop is due an interval later, and after the nth drop the next is due in an
interval / √n. Two kinds of pair are spared:
- The drops don't begin while a pair's queue shrinks by a quarter in each packet's wait. For that,
  it has to slow down to three quarters of what the line gives it, or less.
- A pair that keeps within its reserved rate, apart from one burst, loses nothing early, however
  slowly its queue drains.

**When memory overflows, a pair loses its oldest packets to make room.** It's one that holds more
than an equal share of `--memory`, which is divided among all the pairs, even idle ones and callers
who are waiting for a partner. Of those, it's the one with the most, counting what it holds and its
**excess**, which is up to 12,000 bytes that it has sent beyond its share of the line. So a light
pair keeps its packets even if each download holds only one.

## What the attendant sends

The attendant connects to the TCP port and sends one request, as `attend` does above. **A request
has to end in a newline.** One that doesn't, or that has over 1,024 bytes before it, gets no answer.

| Send | Get back |
|-|-|
| `report TOKEN` | The report |
| `speed KBIT TOKEN` | `ok`, or `error: reservations need a speed of at least N kbit` |
| `reserve NAME KBIT TOKEN` | `ok`. Or else `error: too many reservations`, or `error: only N kbit free`, where N is the most that this name could have |
| `reservations TOKEN` | A line `NAME KBIT` for each, and then `(free) N` |

A request that's refused changes nothing.

### Reading the report

`early`, `no-room` and `failed` are the dropped packets: from a standing queue, from full memory,
and those that were too large, outlived their pair or were refused by the system. The `plain`
columns say what one first-in, first-out queue with the same speed and memory would have done with
the same packets. `reserved-kbit` is the name's reserved rate, and `reserved-sent` counts the
packets that its reservation paid for, even if the system then refused them. `(all)` includes pairs
that have ended, and reservations that no pair is using.

### Changing the speed

When the real line slows down or recovers, set a speed from 1 to 1000000, as in `attend speed 256`.
No call or count is lost. It acts at once, also on packets that are waiting. The one that's already
on the line keeps its time, which at 1 kbit/s can be 12 seconds.

Reservations have to stay within three quarters of the speed. If they wouldn't, the relay keeps its
old speed, even if the real line is slower. Lower or end a reservation, and then ask again.

### Reserving a rate

A rate is for both directions together, and 0 ends the reservation. Up to 100 names can have three
quarters of the line's speed between them. Whoever joins under the name gets its rate, so choose one
that's hard to guess.

A reservation earns an **allowance** of bytes at its rate. That starts empty, and can grow to 3,000
or a tenth of a second's worth, whichever is more. A packet that the allowance covers goes ahead of
all others. The pair takes its turns as well, and the others get whatever it doesn't use.

    kbit = (payload + 33) × 8 × packets a second from both callers / 1000

If each caller sends 172 bytes every 20 ms, that's 205 × 8 × 100 / 1000 = 164. Reserve a little
more, as in `attend reserve booth1 170`, so that the allowance fills up again after packets come in
a bunch.

## Known limits

**A call can still lag.**
- A new call waits for its first turn, which took 0.44 s beside 20 downloads. On a busy line it
  saves credit slowly, so near the margin it can lag for several seconds. A reservation avoids both.
- An unreserved call waits while saved allowances are spent, which takes 47 ms for each 3,000 bytes
  at 512 kbit/s.
- A reply waits behind its own pair's download, so give a call a pair of its own.
- A send that the system holds up stops every caller for up to 20 ms. Those waits add up, and the
  report may not show them.

**Drops don't always fall where you'd want.**
- When a caller leaves or is silent for a minute, even one that only receives, its pair's waiting
  packets are dropped, including those of a burst.
- A second burst isn't spared if it comes before the pair has cleared. A download that does clear
  between its bursts never loses a packet early, however long they wait.
- If an equal share of memory is less than a light pair has waiting, it can lose a packet for room.
  That happens if every other pair is within its share of memory, if the downloads have no excess,
  or if it has over three full packets waiting and more than each download. To rule it out, give
  `--memory` 1,500 bytes for each pair, times the most full packets that a light pair may have
  waiting.

**The relay trusts whoever can reach it.**
- Anyone may pair up, and a pair's name is its only secret. Shares go to pairs, so one host with
  many pairs can crowd out an unreserved call.
- A reservation holds no memory and no place for its callers. They get `taken` if two others joined
  under the name first, and `full` if the relay has all the pairs that it allows.
- `send` has no ticket, so someone who can forge a caller's address and port can send in its name.
- Answers such as `paired` and `use TICKET` skip the queues and aren't limited, so a stranger's
  requests can draw more than the line's speed.
- A caller that restarts on a new port while it's waiting is paired with its old one. Its real
  partner gets `taken` for up to a minute.

**The report can mislead.**
- Packets that the plain queue already holds keep their times when the speed changes. After a
  mistyped `speed 1`, the `plain` columns can be wrong for 20 minutes or more.
- Datagrams that the system loses before the relay reads them aren't counted. With port 0 in
  `--listen`, it can lose much of a burst whatever `rmem_max` is, so use a fixed port.
- While a flood of tiny packets fills a very large `--memory`, such as 1 GiB, even a reserved call
  can lose packets in that way.

## What's proved

Stet proves these rules for every input, one stage of the relay at a time.

- **Order and counts.** A payload that isn't too large is queued once for its sender's partner, and
  leaves unchanged and in order unless it's dropped. In every row of the report, the packets
  received equal those delivered, dropped and waiting.
- **The line.** Whenever the relay looks, it releases a packet exactly if the line is free and one
  is waiting. In any stretch of time, it releases no more than the line carries in that time and
  2 ms, plus one packet. If the speed changes in that time, the proof goes by the highest.
- **Turns.** Among pairs that have credit for their next packet, calls under way go first, and then
  the lighter pair. While one pair has packets waiting, no other gets 6,000 bytes ahead of it in
  turns, however it pauses.
- **Speed.** Only the attendant can set it, and it's refused only if it's too low for the
  reservations. Every pair keeps its packets, counts, delays, credit and allowance through a change.
- **Reservations.** They never add up to over three quarters of the speed. A covered packet at the
  front of its queue is never passed over for one that isn't covered or came later. While its name
  stays reserved, a pair spends no more allowance in any stretch of time than its highest rate gives
  in that time, plus one full allowance.
- **Room.** The waiting packets never exceed `--memory`. None is dropped for room unless memory
  overflows, and then only from a pair that's over its share and has the most.
- **Early drops.** A burst loses nothing while its pair lasts, if its queue fits in the free memory
  or in an equal share. A pair loses a packet early exactly if it's backed up when a drop is due,
  and hasn't been found to be within a reserved rate. Each drop sets the next an interval / √n
  later.
- **Callers.** A partner is someone else who joined under the same name, and no newcomer takes a
  caller's place. Callers are sent only queued packets, the protocol's words and their own tickets.
  Joining and leaving wait for the check of a ticket, and the attendant's requests for that of a
  token.
- **Crashes.** No index or sum in the relay's own code can fail, apart from 64-bit counts of
  packets.

The relay checks as it runs that each pair has a queue, that a packet's recipient is still there and
that callers have IP addresses. It stops if one of those is false.

## What's only tested

- The stages add up to what callers see, and each row of the report agrees with what its callers
  sent and got, also as pairs end and join again.
- The report's delays, its plain queue and the list of reservations are right.
- The relay wakes in time to keep the line busy, and a sender like TCP keeps a short queue.
- A call within the margin waits for one packet at most, and a reserved pair gets its rate.
- Leaving and joining again gains no turns, and an idle line ends rounds at the right pace.
- A pair that goes on gently after a burst loses nothing, and one that keeps within its reserved
  rate, apart from one burst, is never found to be over it.
- A packet is late after the right wait, and over a whole run a backed-up pair loses packets more
  and more often, a few at a time, whatever speeds are set.
- A pair's excess follows its share of the line, so that a light pair loses nothing for room.
- Callers stay paired through a change of speed.
- A wrong ticket or token is refused. Outsiders' answers don't depend on other pairs' names or
  packets, and those and the token stay out of the log.
- Requests and options are read and answered as described, with the right timeouts and exit codes,
  and a drained queue gives back its memory.

Nothing checks how much memory the process takes, or how many datagrams a second it can read.

## For programmers

`stet prove --thorough` proves the claims, and `stet test --thorough --scripts` runs the tests.
[NOTES.md](NOTES.md) has the rules that must always hold, and the finer ones that this page leaves
out.

| To read about | Start at |
|-|-|
| The sockets | src/relay.stet and src/attendant.stet |
| The queues and the line together | src/bottleneck.stet |
| Whose packet goes next | src/scheduler.stet |
| Early drops, and drops for room | src/codel.stet and src/room.stet |
| The proofs about whole runs | src/runs/ |
| Tests of the queues alone, such as those in src/senders/ | src/trials.tests |
| Tests of the real main on a simulated network | src/scenes.tests |
| Tests of the built relay on real sockets | test/run.stet |
