# Notes

## Open questions
SPEC.md is a brief, so these were decided here. The owner may want them otherwise.
- **What counts as proof that a device kept working?** A heartbeat that's signed with its seat's key. That shows who sent it, and not that the exam software told the truth, so the key has to be kept from the candidate.
- **What if two heartbeats for one seat disagree,** as when a candidate moves to a spare laptop and the first one stays frozen? The second earns no time, and the seat goes to review.
- **How much of a room is "a whole room"?** Half of the seats at work, and at least two. A school is the same, counted in rooms.
- **Does a disruption earn time by itself?** No. Minutes come only from a seat's own evidence, even if every seat around it froze.

## Rules that must always hold
1. I get no extra time for a second in which my device showed that it was usable, however late it says so.
2. Every second that I lost counts once, and none counts twice, in a break, or outside my exam.
3. If nothing shows whether I could work, a person reviews my case. I'm never recorded as unaffected.
4. A heartbeat that was acknowledged is never lost, and repeating or reordering heartbeats doesn't change what I lost.
5. The minutes suggested for me follow my supervisor's own policy, and a cap never shortchanges me without a review.
6. Only my seat's device can report for me, and only my school's supervisors can see or change my exam.
