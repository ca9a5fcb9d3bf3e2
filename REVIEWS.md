# Reviews

Bugs 1 to 4 below have been fixed, and so has the gap that cut back a reserved call after one burst.
The other gaps stand. The owner has settled that reservations block a lower speed.

## 2027-01-08, of 89d6eac

I read the code and its claims, and ran the built relay on loopback sockets. These went as they
should: empty, binary and oversized datagrams, odd requests, options and tokens, IPv6, 1,024 pairs,
a partner that vanishes, 30 attendant's requests at once, a restart while busy, and the pace at up
to 400,000 kbit/s. I didn't try forged addresses, or sends that the system holds up.

Below, a full packet has a payload of 1,467 bytes, and the speed is 512 unless another is given.

### Bugs, worst first

**1. With little memory, a light pair that joined first loses every packet to the downloads.**
- Input: `--kbit 512 --memory 15000`. The pair `call` joins, and then twelve downloads, which each
  send a full packet about every 30 ms for 20 s. From 1 s on, `call` sends one full packet a second.
  That's 12 kbit/s, under a third of its share.
- Right: `call` gets through. SPEC.md serves light flows first, and by rule 4 of NOTES.md a call
  doesn't lose packets because a download filled the memory.
- Seen: 19 received, **0 delivered**, 19 `no-room`, while most downloads deliver 76 packets each.
  It's the same with `--reserve call=100`. All 19 arrive if they're one byte shorter, or with
  `--memory 30000`.
- Smaller: at `--kbit 120 --memory 4500`, beside three such downloads, the light pair delivers 0 of
  20 if it joined first, and 20 of 20 if it joined last.

**2. Lowering the speed can stop a backed-up pair's drops, and then take nearly its whole queue.**
- Input: `--kbit 2000`. One pair sends 100 full packets, 3 ms apart. At 300 ms the attendant sets
  `speed 128`. From 390 ms on, the pair sends one every 93.75 ms, which is just the new speed.
- Right: a first drop at about 0.5 s, and then more and more often (rule 7). One was due at 377 ms,
  and NOTES.md says that the time to it is scaled to the new interval. A relay that starts at 128,
  or is set to it at 600 ms, drops one packet at first, and no more than three in a row.
- Seen: no drop until 4.9 s, by when packets wait 4.5 s. Then **47 in a row** are dropped at once
  (numbers 100 to 146, from 0). It was the same in three runs.
- A slip that's corrected at once does it too. At 512, with a full packet every 12 ms, send
  `speed 5` and then `speed 512` at 3 s. Drops stop for a second, and then 73 go in a row. Without
  the two requests, no more than two do.

**3. A change of speed on an idle line miscounts the pause, so a heavy pair can pass for light.**
- Input: `--kbit 12`, with the pairs `ours`, `rival` and `k`. `ours` sends a full packet, which has
  the line until 1 s. At 1.5 s the attendant sets `speed 120`. At once `k`, `ours` and `rival` send
  payloads of 467, 967 and 1,367 bytes, in that order.
- Right: `k`, `rival`, `ours`. The pause was worth half a packet, and NOTES.md says that unused time
  keeps its worth in bytes. That's the order with no change, and at `--kbit 120` after half a
  packet's pause.
- Seen: `k`, `ours`, `rival`. The reverse is wrong too: five packets' pause at 120, and then
  `speed 12`, leaves `ours` heavy and last. The harm that I saw is only one packet's wait.

### Known gaps, for the owner to decide

README.md or NOTES.md names each of these, and the owner has settled several. This is their cost.

- **A mistyped speed spoils the comparison long after it's corrected.** 100 full packets came in 3 s
  of `speed 1`. The line stayed held for 12 s. A new pair's one packet, on an idle line 15 s after
  `speed 512`, showed a `plain-worst-ms` of 1181976.7, which is 20 minutes.
- **Reservations block a lower speed.** With two of 170, `speed 256` is refused, so the queue would
  stay in the modem. This is the open question in NOTES.md.
- **One host can crowd out an unreserved call.** Beside 100 downloads from one address, a call of
  52 kbit/s had 161 of 1,500 packets delivered in 15 s, and lost 888 for room.
- **A stranger's answers aren't paced.** Wrong tickets from one socket drew 11,000 kbit/s of them.
- **A light call can lag.** It waited 1.4 s when 20 pairs with 16 kbit/s reserved all began to send.
  A new call waited 0.44 s for its first turn beside 20 downloads.
- **A burst that fits in memory can lose packets.** Of 50 full packets, 49 were lost when the sender
  left. Of 400 at 64 kbit/s, 79 were lost because the receiver said nothing for a minute. Two bursts
  of 50, a second apart, lost 10.
- **The system's losses aren't counted, and on port 0 the advice on `rmem_max` doesn't help.** With
  `--listen 127.0.0.1:0` on a busy machine, a burst of 400 full packets mostly showed as 92
  received. On a fixed port, all 400 came every time.
- **A request of over 1,024 bytes gets no answer,** though the ticket gives every failed one an
  `error: ` line. Nor does one that ends without a newline, and README.md doesn't ask for one.

## 2027-01-08, a second look, of a75dc5a

The code is the same, so the three bugs above still stand. I looked where that review didn't, with
the built relay on loopback sockets. These went as they should:
- Forged source ports, including 0 and the relay's own, and a `leave` with another's ticket.
- A reserved call beside floods: 1 Gbit/s of full packets or of junk, and 100,000 wrong tickets a
  second. A call beside ten reports a second, of 1,024 pairs.
- 100,000 pairs that joined, sent and left while the attendant changed things. The counts agreed
  with what arrived, no packet reached a later pair, and the process stayed at 4 MB.
- The largest `--memory`, filled with empty payloads, which took 2.7 GB.

I tried sends that the system holds up only on the simulated network, and didn't try a relay that
listens on several addresses.

### Bug

**4. A call within its share lags again and again if the downloads' packets aren't quite full.**
- Input: `--kbit 256`. `call` sends a payload of 32 bytes every 20 ms for 30 s. That's 26 kbit/s,
  and an equal share is 28.4. From 1 s on, eight downloads each send a payload of 1,400 bytes every
  200 ms.
- Right: the call waits only for the packet that's on the line, about 45 ms. It sends less than any
  download gets, so by SPEC.md and rule 4 it goes ahead of them. NOTES.md excepts only a call that's
  new, uses a third of the line or needs more than an equal share. With full packets, which are
  more load, its `worst-ms` is 47.5.
- Seen: a `worst-ms` of **about 300**, in three runs. Near 9, 18 and 27 s, up to six of the
  downloads' packets arrive while one of the call's waits. About 100 of its 1,500 packets wait over
  100 ms. None is lost.
- With payloads of 1,200 it's 202 ms. It's worst when the downloads start together: 190 ms if they
  start over one second, and 107 over six. At 512 beside 17 downloads it's 326 ms, against 24 with
  full packets. With `--reserve call=30` it doesn't happen.

### More known gaps, for the owner to decide

README.md or NOTES.md gives the rule behind each of these.

- **A busy call is cut back after one brief burst, even within its reservation.** README.md's call
  of 164 kbit/s, with 170 reserved, loses nothing beside seven downloads. After one burst of 10 full
  packets it lost 8 of its voice packets early, and after one of 50 it lost 157. The burst itself
  was kept. The queue was shrinking, but by less than the quarter that NOTES.md asks for. SPEC.md's
  "isn't cut back for a brief burst" could be read to rule this out.
- **A caller that restarts while it's waiting is paired with its own old port.** It heard `paired`,
  its packets counted as delivered, and its real partner got `taken` for 60 s.
- **A reservation holds no seat.** With 256 waiting callers from each of four addresses, a reserved
  booth got `full`.
- **Held-up sends add up, and the report hides the wait.** In simulation at `--kbit 2000`, the
  system held up all of a download's 100 packets a second. After 4 s a reserved call was 3.4 s
  behind, and its `worst-ms` was 0.0. At 512 it kept up.
- **A reply waits behind its own pair's download.** A payload of 32 bytes took 4.6 s, after 200 full
  packets had been sent the other way.
- **A download that sends in bursts never loses a packet early.** 100 full packets every 2.345 s
  kept the line full for 30 s, with a mean wait of 1.2 s and no drops.
- **A very large `--memory` lets a flood interrupt a call.** While 330,000 empty payloads a second
  filled 1 GiB, a reserved call lost 132 of 5,916 packets, uncounted, 77 of them in a row. At the
  default it lost none, beside 200,000 a second.
- **A forged `send` reaches the partner,** and counts as the caller's own.
