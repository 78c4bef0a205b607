# Notes

## Open questions
SPEC.md is a brief, so these were decided here. The owner may want them otherwise.
- **What counts as proof that a device kept working?** A heartbeat that's signed with its seat's key. That shows who sent it, and not that the exam software told the truth, so the key has to be kept from the candidate.
- **Should a heartbeat that got `EARLY` be refused for good?** It isn't, since a device sends each one until it gets `ACK`, and the server can't tell that from a replay. So someone with no key who captured one can send its seat to review during the exam, or have it saved once its time has come. That strains rule 6. Closing it needs a change to the protocol, such as having each heartbeat quote a recent receipt.
- **What if two heartbeats for one seat disagree,** as when a candidate moves to a spare laptop and the first one stays frozen? The second earns no time, and the seat goes to review.
- **How much of a room is "a whole room"?** Half of the seats at work, and at least two. A school is the same, counted in rooms.
- **Does a disruption earn time by itself?** No. Minutes come only from a seat's own evidence, even if every seat around it froze.
- **Should an absent candidate's seat stay in review?** It does until a supervisor removes it with UNSEAT. The server keeps no record of that, or of what a reviewer decides.
- **Who reads the whole state?** Nobody. Each supervisor sees one school, and nothing is grouped across schools.
- **How long is evidence kept?** For good. Nothing deletes an exam, so start a new data folder when the quotas fill.

## Rules that must always hold
1. I get no extra time for a second in which my device showed that it was usable, however late it says so.
2. Every second that I lost counts once, and none counts twice, in a break, or outside my exam. Only a person can grant time for after my latest hand-in.
3. If nothing shows whether I could work, a person reviews my case. I'm never recorded as unaffected.
4. A heartbeat that was acknowledged is never lost, and repeating or reordering heartbeats doesn't change what I lost.
5. The minutes suggested for me follow my supervisor's own policy, and a cap never shortchanges me without a review.
6. Only my seat's device can report for me, and only my school's supervisors can see or change my exam.

## Other rules
- A sitting lasts at most 24 hours. Its breaks may overlap, but have to be inside it and leave some time to work.
- A new schedule applies to what's already been reported. Time outside the sitting never counts, so to measure a disruption during extra time, extend the room's sitting.
- A hand-in is ignored if the seat has no evidence from exam time, or has some from later in the sitting, even from a break. Evidence from after the sitting cancels it only while the seat has missing reports. The latest hand-in is the one that counts.
- A heartbeat that's refused as `EARLY` sends its seat to review only if it arrived at or after the sitting's start. A clock that's behind can't be told from a late report, so it shows as offline time, and shifts the seat's evidence earlier.
- A seat that has never reported counts as silent in a disruption, and one that has handed in doesn't count. A room counts toward a school's disruption only while it has two or more seats at work. A break splits a disruption in two.
- If this server is down or overloaded, every room shows as disrupted, but nobody earns time by it.
- In a disruption's counts, each seat appears once, as frozen if it ever was, or else silent, or else offline.
- Times in replies are in UTC. Rooms and desks are listed in the order of their names as text, so "10" comes before "2".
- A school may have 2,000 rooms and 50,000 seats in all, and 3,000 seats in one exam. A seat may have 16 device names and 3,000 separate spans of evidence.
- A seat may send 100 new datagrams at once, and then 5 a second. More get no reply. Early datagrams have a second allowance of that size, and copies of one that's being saved or got `FULL` have a third. A repeat of what's on disk needs no allowance. Replaying 50 or more different datagrams that got `FULL` can still use up the first, at a seat that's already in review.
- A supervisor's connection is closed after an hour of silence.
