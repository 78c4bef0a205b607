# Notes

## Open questions
The owner has left these as they are for now.
- **Should an absent candidate's seat stay in review?** It does until a supervisor removes it with UNSEAT. That's refused if its device sent anything, even before the exam. The server keeps no record of a removal, or of what a reviewer decides.
- **Should a seat that has never reported count in a disruption?** It counts as silent, so that an outage from the start shows. But two absent candidates make their room look disrupted once the others have handed in, and two such rooms can do that for a school.

## Rules that must always hold
1. I get no extra time for a second in which my device showed that it was usable, however late it says so.
2. Every second that I lost counts once, and none counts twice, in a break, or outside my exam. Only a person can grant time for after any hand-in during my sitting.
3. If nothing shows whether I could work, a person reviews my case. I'm never recorded as unaffected.
4. A heartbeat that was acknowledged is never lost, and repeating or reordering heartbeats doesn't change what I lost.
5. The minutes suggested for me follow my supervisor's own policy, and a cap never shortchanges me without a review.
6. Only my seat's device can report for me, and only my school's supervisors can see or change my exam.
7. I'm never recorded as unaffected on a hand-in that follows less than ten minutes of reported exam time, unless all of my exam was reported.
8. Sending again a datagram that got `EARLY` never puts my seat into review, or takes it out.

## Other rules
- A heartbeat that's signed with its seat's key counts as proof that the device kept working. That shows who sent it, and not that the exam software told the truth, so the key has to be kept from the candidate.
- A second that's reported as both usable and frozen earns no time, and the seat goes to review. That happens when a candidate moves to a spare laptop and the first one stays frozen.
- A sitting lasts at most 24 hours. Its breaks may overlap, but have to be inside it and leave some time to work.
- A new schedule applies to what's already been reported. Time outside the sitting never counts, so to measure a disruption during extra time, extend the room's sitting.
- A hand-in stands, and so excuses the silence after it, only if at least 600 seconds of exam time before it were reported, as usable or frozen. Time in a break or outside the sitting isn't exam time.
- A hand-in doesn't stand if the seat has evidence from later in the sitting, even from a break. Evidence from after the sitting cancels it only while the seat has missing reports. Only the latest hand-in can stand.
- A seat gets `after_hand_in` if it lost a second at or after any hand-in that's later than the sitting's start, whether or not that hand-in stands.
- A datagram that gets `EARLY` sends its seat to review if it first arrived at or after the sitting's start, or if it's the seat's 51st different one. Only the first 50 are remembered, so a later one can be saved once its time comes, but the seat stays in review.
- Two datagrams are copies if all that's before their signatures is the same. So if this server's clock was behind, a heartbeat that it wrongly refused has to be sent in a different datagram, such as under a new device name.
- A disruption earns no time by itself. Minutes come only from a seat's own evidence, even if every seat around it froze.
- After a hand-in that stands, a seat doesn't count in a disruption, and nor do the rooms of another exam. A room counts toward a school's disruption only while it has two or more seats at work. A break splits a disruption in two.
- If this server is down or overloaded, every room shows as disrupted, but nobody earns time by it.
- In a disruption's counts, each seat appears once, as frozen if it ever was, or else silent, or else offline.
- Times in replies are in UTC. Rooms and desks are listed in the order of their names as text, so "10" comes before "2".
- A school may have 2,000 rooms and 50,000 seats in all, and 3,000 seats in one exam. A seat may have 16 device names and 3,000 separate spans of evidence, and each hand-in but its latest counts as one.
- A seat may send 100 new datagrams at once, and then 5 a second. More get no reply. Early datagrams have a second allowance of that size, and copies of one that's being saved or got `FULL` have a third. A repeat of what's on disk needs no allowance, and nor does a copy of an `EARLY` that's remembered.
- Replaying 50 or more different datagrams that got `FULL` uses up a seat's pace, so its device gets nothing saved until that stops. The seat is already in review.
- Nobody reads the whole state. Each supervisor sees one school, and nothing is grouped across schools.
- Evidence is kept for good. Nothing deletes an exam, so start a new data folder when the quotas fill.
- Data that was saved before seats kept every hand-in and refusal opens with each seat's latest hand-in, and no remembered refusals.
- A supervisor's connection is closed after an hour of silence.
