# Reviews

## 2027-01-08, at 888e10c
**No bug found.** The gaps below are for the owner to decide.

### What was tried
All of it was on the built server.
- 600 random exams, compared with a separate second-by-second model of README.md and NOTES.md. They mixed overlapping and repeated heartbeats, hand-ins, breaks, new schedules, two policies, DECIDE, ACCEPT and restarts. Every receipt, decision, report, timeline and disruption agreed. So did one short outage in real time, checked by hand.
- The edges: a 19th and a 20th decision, a 50th and a 51st `EARLY` across a restart, a loss at the threshold and at the cap, the longest datagram and line, a line cut short, a leap second, daylight saving, and the years 1970 and 9999.
- Forged datagrams, another seat's key, a school with a similar name, and 20,000 replays a second beside another school's heartbeats.
- Eight ACCEPTs racing 400 DECIDEs, and 14 kills around an ACCEPT of 3,000 seats. No ACCEPT replaced a decision, and each was kept whole or not at all.
- A second server on the same data, data behind a link, and a journal that was damaged, removed, replaced while in use or unable to grow. Nothing confirmed was lost without the server refusing to start, but see gap 8.

### Gaps for the owner to decide
Each was seen. Unless it says otherwise, a one-hour sitting began at T and is over, and a device reports from T.

1. **ACCEPT settles `conflict`, `clock` and `overflow` with nobody looking** (the second open question in NOTES.md). Its reply, REPORT and DECISIONS then don't show that the seat was in review. Should it leave these seats alone? It can err either way:
   - One laptop sent `u600 f1800 u1500`, and a spare `u1740` from T+660. ACCEPT turned `review … why=conflict` into `decided minutes=1`. If the spare was only switched on, the candidate lost 30 minutes.
   - A seat sent `u600 f1800 u3000`. Its 17th device name then got `FULL` for `u1800` from T+600. ACCEPT turned `review … why=overflow` into `decided minutes=30`, for time that a device had tried to report as usable. That strains rule 1.
2. **A wrong clock can hide a freeze.** README.md names the first and the last of these, and the owner has accepted them. The second needs nobody to hold a datagram back. Should a seat with no report that came on time go to review?
   - Ten minutes behind, and frozen for the first five: `f300 u3300 END` from T−600 gave `unaffected`.
   - Ten minutes ahead, offline from ten minutes before the exam until well after it, and frozen for the last ten: `u600 u3000 f600 END` from T gave `unaffected`, and never got `EARLY`.
   - A `u10` that arrived late under another device name covered a gap, which gave `unaffected … missing_reports=1`.
3. **One unknown second keeps ACCEPT from a seat** (the first open question, and a departure from its ticket). `u599 f900 u3000` from T+1 has `minutes=15`, and ACCEPT gets `OK 0`. The reply doesn't say that a seat was passed over, so its candidate gets nothing until someone reads REVIEW.
4. **A second ACCEPT doesn't top up a seat that was still frozen at the first.** In a running exam, a seat got `decided minutes=2 lost=100`, and two seconds later was in review as `changed`. The next ACCEPT got `OK 0`. That's as the ticket says, but accepting within 30 seconds of an outage's end leaves a DECIDE to type for every seat.
5. **A seat's 20th decision can leave it in review for good.** After `u600 f120 u2880` and 19 of `none`, ACCEPT gave `why=gaps,changed`, and the DECIDE that would settle that got `ERR full`.
6. **One school's ACCEPT holds up every school's heartbeats.** For a room of 3,000 seats that each sent `u9f1` for three hours, another school waited 7 s for an `ACK`. With those seats nearly full of spans it waited 19 s, and a restart took 17 s. A report is late after 30 s.
7. **Resending what got `FULL` shuts out a seat's other heartbeats.** Beside 200 such datagrams a second, 0 of 32 got `ACK`. README.md tells a device to resend until it gets `ACK`, so this needs no attacker.
8. **A journal that's cut short opens without its later changes.** Cut in half while the server was down, it opened with none of its 200 confirmed decisions, and only a line in the log said that anything was amiss. The store takes that for a write that a crash interrupted, so check any copy of the data folder before relying on it.

## 2027-01-08, a second review, at 699fd45
**No bug found.** It looked where the review above didn't. That one's gaps are still open, and the numbers below go on from them.

### What was tried
All of it was on the built server.
- A seven-minute exam in real time, with 100,000 devices, 2% of datagrams lost, a two-minute outage at half of the schools, a kill during the catch-up and a later restart. Meanwhile 500 supervisors read reports and sent 4,000 ACCEPTs. Every seat's `lost` was what its device had lost, each school had as many decisions as its replies listed, and no reply took over 0.04 s.
- Data saved by three earlier builds (e5b958d, 7192a7e and 7e241a9). It gave the same reports, but for three short hand-ins that today's rule ignores. Going back, the two builds from before decisions refused to start, and nothing was lost.
- 25 kills and stops while the journal was being rewritten, memory running out, and a hang-up and a stop around an ACCEPT of 3,000 seats. Nothing that got `ACK` was lost, and the ACCEPT was kept whole.
- 60,000 mangled datagrams with good signatures, empty and oversized ones, 20,000 mangled requests, and odd ways to write a time. Nothing panicked, and a time without a zone gets `ERR bad`.
- 12,000 strangers holding connections, supervisors who never read their replies, 3,001 requests in one write, and README.md's example.
- DISRUPTIONS for 1,500 rooms of stuttering seats whose reports came late (2 s), and 40 at once for a room of 3,000. Those held up another school's REPORT for 6 s, but not its heartbeats. An hour's buffer, sent one heartbeat to a datagram, was saved in 52 s.

### Gaps for the owner to decide
Each was seen, with the same sitting as above.

9. **A device that's off earns minutes, even if nobody was there.** README.md tells a device to report time when it was off as frozen. Should a seat go to review if it was never usable, or is still frozen when its sitting ends?
   - A laptop sent `u60 END` in a practice run the day before, and `f100000` when it was next switched on. That gave `extra minutes=60`, with no review, and `DECIDE … absent` got `ERR in_use`. ACCEPT recorded the 60 minutes, and the line then suggested 120. At another such seat, an absence that was already recorded stopped holding, and couldn't be recorded again.
   - A laptop that's shut without a hand-in, `u1200 f7200`, gave `extra minutes=40`.
10. **DECIDE can settle a loss that its sender never saw.** REPORT showed `review minutes=0 lost=0 … unknown=1800`. The device then filled that gap with `f1800`, before the supervisor sent `DECIDE … 0 kept-working`. That got just `OK decided`, and REVIEW was empty, with 30 minutes lost and none given. Rule 9 holds, since the loss showed by then, but devices fill in their buffers just when supervisors are deciding. Should the reply give the totals that it settled?
11. **A candidate who is marked absent can sit the whole exam and stay `absent`.** A device's clock was 11 hours ahead, as when Sydney's time is taken for UTC. Its `u10` got `EARLY`, and the seat was marked absent while it showed `why=no_evidence,clock`. Its `u600 f900 u2090 END` then got `EARLY` too, and the seat stayed `absent`. README.md says that another `EARLY` doesn't reopen a decision. Should it reopen an absence?
12. **A seat's key can't be replaced, and outlives its data.** UNSEAT and SEAT gave the same key again. In a new data folder, which NOTES.md advises when the quotas fill, a seat with the same names had sent only `u600`. A device with the old folder's key sent `u3600`, and turned its `review … why=gaps` into `unaffected`. Only a new SEAT_SECRET, which changes every key, or a new name for the seat shuts out a stray device. That strains rule 6.
13. **ROOM changes results, and leaves no record of who sent it or what it replaced.**
    - Bob added a break over a seat's freeze. `extra minutes=15` became `unaffected`, and neither TIMELINE nor DECISIONS showed that it had frozen.
    - A room was moved to the next day, as for a resit. The first day's absence still held, so a seat with no evidence on the second day was `absent`, and not in review.
14. **A freeze that outlasts the sitting shows a piece at a time.** For `u3300 f1800 u300 END`, REPORT and TIMELINE showed 300 seconds lost. ACCEPT gave 5 minutes, which were frozen too. Following each new suggestion took five more decisions to reach `decided` at 30. The seat was in review between those, but nothing shows when the freeze ended, and a seat has only 20 decisions.
15. **A statewide exam can meet three limits that README.md doesn't give figures for.**
    - With 4,000 supervisors, which is one to a room, TOKENS was too long for Linux to start the server. With 2,600, at about 50 bytes each, it started.
    - The 30,000 datagrams a second are for seats with few spans. At 10,000 a second, the server kept up when every seat had had 60 short freezes. At 120 each, a third of one round's heartbeats had no `ACK` by its end.
    - One school can fill the memory within its quotas. With `STET_MEMORY=200M`, 9,000 seats with up to 540 freezes each did so. Another school's heartbeat then got no reply, and its DECIDE got `ERR down`.
