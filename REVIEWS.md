# Reviews

## 2027-01-08, at 888e10c
**No bug found.** The gaps below are for the owner to decide.

### What was tried
All of it was on the built server.
- 600 random exams, compared with a separate second-by-second model of README.md and NOTES.md. They mixed overlapping and repeated heartbeats, hand-ins, breaks, new schedules, two policies, DECIDE, ACCEPT and restarts. Every receipt, decision, report, timeline and disruption agreed. So did one short outage in real time, checked by hand.
- The edges: a 19th and a 20th decision, a 50th and a 51st `EARLY` across a restart, a loss at the threshold and at the cap, the longest datagram and line, a line cut short, a leap second, daylight saving, and the years 1970 and 9999.
- Forged datagrams, another seat's key, a school with a similar name, and 20,000 replays a second beside another school's heartbeats.
- Eight ACCEPTs racing 400 DECIDEs, and 14 kills around an ACCEPT of 3,000 seats. No ACCEPT replaced a decision, and each was kept whole or not at all.
- A second server on the same data, data behind a link, and a journal that was damaged, removed, replaced while in use or unable to grow. Nothing confirmed was lost without the server refusing to start, but see gap 8.

### Gaps for the owner to decide
Each was seen. Unless it says otherwise, a one-hour sitting began at T and is over, and a device reports from T.

1. **ACCEPT settles `conflict`, `clock` and `overflow` with nobody looking** (the second open question in NOTES.md). Its reply, REPORT and DECISIONS then don't show that the seat was in review. Should it leave these seats alone? It can err either way:
   - One laptop sent `u600 f1800 u1500`, and a spare `u1740` from T+660. ACCEPT turned `review … why=conflict` into `decided minutes=1`. If the spare was only switched on, the candidate lost 30 minutes.
   - A seat sent `u600 f1800 u3000`. Its 17th device name then got `FULL` for `u1800` from T+600. ACCEPT turned `review … why=overflow` into `decided minutes=30`, for time that a device had tried to report as usable. That strains rule 1.
2. **A wrong clock can hide a freeze.** README.md names the first and the last of these, and the owner has accepted them. The second needs nobody to hold a datagram back. Should a seat with no report that came on time go to review?
   - Ten minutes behind, and frozen for the first five: `f300 u3300 END` from T−600 gave `unaffected`.
   - Ten minutes ahead, offline from ten minutes before the exam until well after it, and frozen for the last ten: `u600 u3000 f600 END` from T gave `unaffected`, and never got `EARLY`.
   - A `u10` that arrived late under another device name covered a gap, which gave `unaffected … missing_reports=1`.
3. **One unknown second keeps ACCEPT from a seat** (the first open question, and a departure from its ticket). `u599 f900 u3000` from T+1 has `minutes=15`, and ACCEPT gets `OK 0`. The reply doesn't say that a seat was passed over, so its candidate gets nothing until someone reads REVIEW.
4. **A second ACCEPT doesn't top up a seat that was still frozen at the first.** In a running exam, a seat got `decided minutes=2 lost=100`, and two seconds later was in review as `changed`. The next ACCEPT got `OK 0`. That's as the ticket says, but accepting within 30 seconds of an outage's end leaves a DECIDE to type for every seat.
5. **A seat's 20th decision can leave it in review for good.** After `u600 f120 u2880` and 19 of `none`, ACCEPT gave `why=gaps,changed`, and the DECIDE that would settle that got `ERR full`.
6. **One school's ACCEPT holds up every school's heartbeats.** For a room of 3,000 seats that each sent `u9f1` for three hours, another school waited 7 s for an `ACK`. With those seats nearly full of spans it waited 19 s, and a restart took 17 s. A report is late after 30 s.
7. **Resending what got `FULL` shuts out a seat's other heartbeats.** Beside 200 such datagrams a second, 0 of 32 got `ACK`. README.md tells a device to resend until it gets `ACK`, so this needs no attacker.
8. **A journal that's cut short opens without its later changes.** Cut in half while the server was down, it opened with none of its 200 confirmed decisions, and only a line in the log said that anything was amiss. The store takes that for a write that a crash interrupted, so check any copy of the data folder before relying on it.
