# Notes

## Rules that must always hold
These are in a candidate's words. Rules 1, 2 and 5 are about the minutes that the server suggests. With DECIDE, a person may give more or fewer.

1. I get no extra time for a second in which my device showed that it was usable, however late it says so.
2. Every second that I lost counts once, and none counts twice, in a break, or outside my exam.
3. If nothing shows whether I could work, a person reviews my case, and I'm never recorded as unaffected. A hand-in that follows less than ten minutes of reported exam time is no exception.
4. A heartbeat that was acknowledged is never lost, and repeating or reordering heartbeats doesn't change what I lost. Repeating one of the 50 datagrams that my seat remembers as `EARLY` never puts it into review, or takes it out. If there was a 51st, it stays in review while it's undecided.
5. The minutes suggested for me follow my supervisor's own policy, and a cap never shortchanges me without a review.
6. Only a person can give me time for after any hand-in during my sitting, or any time at all if none of my exam was shown to be usable.
7. Only my seat's device can report for me, and only my school's supervisors can see or change my exam.
8. A decision never keeps me out of review for a lost, unknown or conflicting second that didn't show when it was made, unless I'm marked absent and none of my exam was reported.
9. No new decision gives me less time than I had lost, unless its sender named that exact loss. `none` needn't name it, since it leaves me undecided.
10. A decision that got `OK` is never lost or altered, and names who made it. One about another seat never changes my line in a report.
11. ACCEPT records for me only the minutes that its sender's policy suggested just then. It never does so while their report has me in review, and never replaces the minutes or the absence that someone decided. After a crash, either all of its decisions are on record, or none is.

## Other rules
These are the ones that neither SPEC.md nor README.md gives.

### Schedules
- A room's sitting lasts at most 24 hours. Its breaks have to be inside it and leave some time to work. Breaks that overlap or touch become one.
- A new schedule applies to what's already been reported.
- Extra time can take a seat's sitting beyond 24 hours. Like all times, it stops at the end of the year 9999.

### Heartbeats
- A heartbeat that's signed with its seat's key counts as proof that the device kept working. That shows who sent it, and not that the exam software told the truth, so the key has to be kept from the candidate.
- Two datagrams are copies if all that's before their signatures is the same. So if this server's clock was behind, a heartbeat that it wrongly refused has to be sent in a different datagram, such as under a new device name.
- A seat may send 100 new datagrams at once, and then 5 a second. More get no reply. Early datagrams have a second allowance of that size, and copies of one that's being saved or got `FULL` have a third, though 50 or more different ones that got `FULL` can use up the first. A repeat of what's on disk needs no allowance, and nor does a copy of an `EARLY` that's remembered.

### Decisions
- A decision settles what showed under the extra time that the seat had until then. So one that takes away minutes with a lost, unknown or conflicting second in them doesn't hold until it's made again, just like one that adds them.
- An absent candidate stays in review, and counts as silent or frozen in disruptions, until someone records the absence.
- Once any exam time is reported as frozen, even in the last 30 seconds, an absence holds only for the seconds that it saw. So during the exam, such a seat returns to review as each new second falls due.

### Disruptions
- A disruption earns no time by itself. Minutes come only from a seat's own evidence, even if every seat around it froze. If this server is down or overloaded, every room shows as disrupted.
- A disruption is within one school and one exam. A seat doesn't count in one after a hand-in that stands, and a room counts toward its school's only while it has two or more seats at work. A break splits a disruption in two.
- In a disruption's counts, each seat appears once, as frozen if it ever was, or else silent, or else offline.

### Replies and connections
- Times in replies are in UTC. Rooms and desks are listed in the order of their names as text, so "10" comes before "2".
- A supervisor's connection is closed after an hour of silence.

### Saved data
- A school may have 2,000 rooms and 50,000 seats in all, and 3,000 seats in one exam. A seat may have 16 device names and 3,000 separate spans of evidence, and each hand-in but its latest counts as one.
- Evidence is kept for good. Nothing deletes an exam, so start a new data folder when the quotas fill.
- Data that was saved before seats kept every hand-in and refusal opens with each seat's latest hand-in, and no remembered refusals. Data from before decisions opens with none. An absence that was saved before decisions kept their room's sitting needn't share a second with it, and follows every other rule. A build from before then refuses data that has a newer decision.
