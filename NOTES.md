# Notes

## Open questions
SPEC.md is a brief, so these were decided here. The owner may want them otherwise.
- **What counts as proof that a device kept working?** A heartbeat that's signed with its seat's key. That shows who sent it, and not that the exam software told the truth, so the key has to be kept from the candidate.
- **Should a device have to show that its clock is right?** It doesn't. A clock that's behind can't be told from a late report, so it shows as offline time, and shifts the seat's evidence earlier. With one that's ten minutes behind, a freeze in the first ten minutes isn't counted, and a hand-in then makes the seat unaffected. Closing this needs a change to the protocol too.
- **What if two heartbeats for one seat disagree,** as when a candidate moves to a spare laptop and the first one stays frozen? The second earns no time, and the seat goes to review.
- **How much of a room is "a whole room"?** Half of the seats at work, and at least two. A school is the same, counted in rooms.
- **Does a disruption earn time by itself?** No. Minutes come only from a seat's own evidence, even if every seat around it froze.
- **Should an absent candidate's seat stay in review?** It does until a supervisor removes it with UNSEAT. That's refused if its device sent anything, even before the exam. The server keeps no record of a removal, or of what a reviewer decides.
- **Should a seat that has never reported count in a disruption?** It counts as silent, so that an outage from the start shows. But two absent candidates make their room look disrupted once the others have handed in, and two such rooms can do that for a school.
- **Should replays of datagrams that got `FULL` be able to hold up a seat?** Replaying 50 or more different ones uses up its pace, so its device gets nothing saved until that stops. The seat is already in review. Telling them from new heartbeats would cost a merge of the seat's evidence for each.
- **Who reads the whole state?** Nobody. Each supervisor sees one school, and nothing is grouped across schools.
- **How long is evidence kept?** For good. Nothing deletes an exam, so start a new data folder when the quotas fill.

## Rules that must always hold
1. I get no extra time for a second in which my device showed that it was usable, however late it says so.
2. Every second that I lost counts once, and none counts twice, in a break, or outside my exam. Only a person can grant time for after any hand-in during my sitting.
3. If nothing shows whether I could work, a person reviews my case. I'm never recorded as unaffected.
4. A heartbeat that was acknowledged is never lost, and repeating or reordering heartbeats doesn't change what I lost.
5. The minutes suggested for me follow my supervisor's own policy, and a cap never shortchanges me without a review.
6. Only my seat's device can report for me, and only my school's supervisors can see or change my exam.
7. I'm never recorded as unaffected on a hand-in that follows less than ten minutes of reported exam time, unless all of my exam was reported.
8. Sending again a datagram that got `EARLY` never puts my seat into review, or takes it out.

## Other rules
- A sitting lasts at most 24 hours. Its breaks may overlap, but have to be inside it and leave some time to work.
- A new schedule applies to what's already been reported. Time outside the sitting never counts, so to measure a disruption during extra time, extend the room's sitting.
- A hand-in stands, and so excuses the silence after it, only if at least 600 seconds of exam time before it were reported, as usable or frozen. Time in a break or outside the sitting isn't exam time.
- A hand-in doesn't stand if the seat has evidence from later in the sitting, even from a break. Evidence from after the sitting cancels it only while the seat has missing reports. Only the latest hand-in can stand.
- A seat gets `after_hand_in` if it lost a second at or after any hand-in that's later than the sitting's start, whether or not that hand-in stands.
- A datagram that gets `EARLY` sends its seat to review if it first arrived at or after the sitting's start, or if it's the seat's 51st different one. Only the first 50 are remembered, so a later one can be saved once its time comes, but the seat stays in review.
- Two datagrams are copies if all that's before their signatures is the same.
- After a hand-in that stands, a seat doesn't count in a disruption, and nor do the rooms of another exam. A room counts toward a school's disruption only while it has two or more seats at work. A break splits a disruption in two.
- If this server is down or overloaded, every room shows as disrupted, but nobody earns time by it.
- In a disruption's counts, each seat appears once, as frozen if it ever was, or else silent, or else offline.
- Times in replies are in UTC. Rooms and desks are listed in the order of their names as text, so "10" comes before "2".
- A school may have 2,000 rooms and 50,000 seats in all, and 3,000 seats in one exam. A seat may have 16 device names and 3,000 separate spans of evidence, and each hand-in but its latest counts as one.
- A seat may send 100 new datagrams at once, and then 5 a second. More get no reply. Early datagrams have a second allowance of that size, and copies of one that's being saved or got `FULL` have a third. A repeat of what's on disk needs no allowance, and nor does a copy of an `EARLY` that's remembered.
- A supervisor's connection is closed after an hour of silence.
