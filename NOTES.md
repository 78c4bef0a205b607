# Notes

## Open questions
- **Should a later `FULL` end an absence, as a later `EARLY` does?** A seat that has used up its device names, and is marked absent while it shows `overflow`, stays `absent` if a new device's whole exam then gets `FULL`. The owner asked only for `EARLY`. A seat doesn't keep when it got `FULL`, or for which datagrams, so it would have to, or a replay could end the absence.

## Rules that must always hold
1. I get no extra time for a second in which my device showed that it was usable, however late it says so.
2. Every second that I lost counts once, and none counts twice, in a break, or outside my exam. Only a person can grant time for after any hand-in during my sitting.
3. If nothing shows whether I could work, a person reviews my case. I'm never recorded as unaffected.
4. A heartbeat that was acknowledged is never lost, and repeating or reordering heartbeats doesn't change what I lost.
5. The minutes suggested for me follow my supervisor's own policy, and a cap never shortchanges me without a review.
6. Only my seat's device can report for me, and only my school's supervisors can see or change my exam.
7. I'm never recorded as unaffected on a hand-in that follows less than ten minutes of reported exam time, unless all of my exam was reported.
8. Sending again one of the 50 datagrams that my seat remembers as `EARLY` never puts it into review, or takes it out. If there was a 51st, it stays in review while it's undecided.
9. A decision never keeps me out of review for a lost, unknown or conflicting second that didn't show when it was made, unless I'm marked absent and none of my exam was reported.
10. A decision that got `OK` is never lost or altered, and names who made it.
11. A decision about another seat never changes my line in a report.
12. ACCEPT never replaces the minutes or the absence that someone decided for me.
13. The minutes that ACCEPT records for me are those that its sender's policy suggested just then.
14. After a crash, either all of an ACCEPT's decisions are on record, or none is.
15. ACCEPT never decides my case while its sender's report has me in review.
16. No new decision gives me less time than I had lost, unless its sender named that exact loss. `none` needn't name it, since it leaves me undecided.
17. If none of my exam was shown to be usable, only a person can give me extra time.

## Other rules
- A heartbeat that's signed with its seat's key counts as proof that the device kept working. That shows who sent it, and not that the exam software told the truth, so the key has to be kept from the candidate.
- A second that's reported as both usable and frozen earns no time, and the seat goes to review. That happens when a candidate moves to a spare laptop and the first one stays frozen.
- A room's sitting lasts at most 24 hours. Its breaks may overlap, but have to be inside it and leave some time to work.
- A new schedule applies to what's already been reported. Time outside a seat's sitting never counts.
- A seat's sitting ends later than its room's by the minutes of its latest decision, whether or not that holds, and even beyond 24 hours. Every rule here goes by that sitting. Like all times, it stops at the end of the year 9999.
- A decision settles what showed just before it, under the extra time that the seat had until then. So one that adds or takes away minutes with a lost, unknown or conflicting second in them doesn't hold until it's made again.
- Rules 1, 2 and 5 are about the minutes that the server suggests, which ACCEPT records. With DECIDE a person may give more or fewer, and those stay in force when later evidence sends the seat back to review.
- An absent candidate stays in review, and counts as silent or frozen in disruptions, until someone records the absence. A usable second in a seat's extra time is enough to refuse an absence, and one in a break or outside its sitting isn't.
- Exam time that's reported as frozen limits an absence to the seconds that it saw, even if it's in the last 30 seconds. So during the exam, such a seat returns to review as each new second falls due.
- A hand-in stands, and so excuses the silence after it, only if at least 600 seconds of exam time before it were reported, as usable or frozen. Time in a break or outside the sitting isn't exam time.
- A hand-in doesn't stand if the seat has evidence from later in the sitting, even from a break. Evidence from after the sitting cancels it only while the seat has missing reports. Only the latest hand-in can stand.
- A seat gets `after_hand_in` if it lost a second at or after any hand-in that's later than the sitting's start, whether or not that hand-in stands.
- A datagram that gets `EARLY` sends its seat to review if it first arrived at or after the sitting's start, or if it's the seat's 51st different one. Only the first 50 are remembered, so a later one can be saved once its time comes. It then counts like any late report, and can reopen a decision.
- A copy of a 51st or later `EARLY` counts as new, so it can end an absence again. If this server's clock is set back to before an `EARLY` in or after the sitting, an absence doesn't hold until it's recorded in that second or later.
- Two datagrams are copies if all that's before their signatures is the same. So if this server's clock was behind, a heartbeat that it wrongly refused has to be sent in a different datagram, such as under a new device name.
- A disruption earns no time by itself. Minutes come only from a seat's own evidence, even if every seat around it froze.
- After a hand-in that stands, a seat doesn't count in a disruption, and nor do the rooms of another exam. A room counts toward a school's disruption only while it has two or more seats at work. A break splits a disruption in two.
- If this server is down or overloaded, every room shows as disrupted, but nobody earns time by it.
- In a disruption's counts, each seat appears once, as frozen if it ever was, or else silent, or else offline.
- Times in replies are in UTC. Rooms and desks are listed in the order of their names as text, so "10" comes before "2".
- A school may have 2,000 rooms and 50,000 seats in all, and 3,000 seats in one exam. A seat may have 16 device names and 3,000 separate spans of evidence, and each hand-in but its latest counts as one.
- A seat may send 100 new datagrams at once, and then 5 a second. More get no reply. Early datagrams have a second allowance of that size, and copies of one that's being saved or got `FULL` have a third. A repeat of what's on disk needs no allowance, and nor does a copy of an `EARLY` that's remembered.
- Replaying 50 or more different datagrams that got `FULL` uses up a seat's pace, so its device gets nothing saved until that stops. The seat is already in review.
- Nobody reads the whole state. Each supervisor sees one school, and nothing is grouped across schools.
- Evidence is kept for good. Nothing deletes an exam, so start a new data folder when the quotas fill.
- Data that was saved before seats kept every hand-in and refusal opens with each seat's latest hand-in, and no remembered refusals. Data from before decisions opens with none. An absence that was saved before decisions kept their room's sitting needn't share a second with it, and follows every other rule. A build from before then refuses data that has a newer decision.
- A supervisor's connection is closed after an hour of silence.
