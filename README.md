# Exam Disruption Tally
When the network fails during an online exam, some candidates' screens freeze while others carry on offline. This server measures the working time that each candidate lost, so that supervisors can give it back fairly.

Each device sends it heartbeats by UDP, and later fills in what it buffered while offline. Supervisors connect by TCP. They read the extra minutes that their own policy suggests, the seats that a person has to review, and the disruptions that hit a whole room or school. They then record what they decide for each seat.

The rules for counting lost time, for sending a seat to review, for decisions and for keeping schools apart are [proved](#whats-proved). Parsing, signing in, the text of replies, disruptions and surviving a crash are [only tested](#whats-only-tested).

## Running it
Build the server, and start it with a new data folder:

```bash
stet build
export TOKENS=ann@ryde:replace-with-a-random-token
export SEAT_SECRET=replace-with-a-random-secret
tmp/main --devices 127.0.0.1:7001 --supervisors 127.0.0.1:7002 --data data
```

TOKENS is a comma-separated list of `person@school:token`. Each seat's key is worked out from SEAT_SECRET, so changing that changes every key. The supervisors' port has no encryption, and carries tokens and keys, so keep it local and put a TLS proxy or a tunnel in front.

Then run this in another terminal, with bash and openssl. It plays a supervisor and two devices in a one-hour exam. Desk 1 freezes for 250 seconds and is allowed to work five minutes longer, desk 2 has no trouble, and nobody comes to desk 3.

```bash
exec 3<>/dev/tcp/127.0.0.1/7002 4<>/dev/udp/127.0.0.1/7001
ask() { echo "$*" >&3; read -r status reply key <&3; }
show() { ask "$@"; echo "$1: $status $reply"; }
list() { show "$@"; for _ in $(seq "$reply"); do read -r line <&3; echo "$line"; done; }
beat() {
  message="BEAT $reply laptop 1 1792015200 $*"
  printf %s "$message $(printf %s "$message" | openssl dgst -sha256 -hmac "$key" -r | cut -c-64)" >&4
  head -c 3 <&4; echo
}
ask AUTH replace-with-a-random-token
ask ROOM maths hall 2026-10-15T09:00:00+11:00/2026-10-15T10:00:00+11:00
ask SEAT maths hall 1; beat u600 f250 u3050 END
ask SEAT maths hall 2; beat u3600 END
ask SEAT maths hall 3
list REPORT maths
list ACCEPT maths hall outage
show DECIDE maths hall 3 absent did-not-come
list REVIEW maths
```
```text
ACK
ACK
REPORT: OK 3
hall 1 extra minutes=5 lost=250 offline=3350 unknown=0 missing_reports=0
hall 2 unaffected minutes=0 lost=0 offline=3600 unknown=0 missing_reports=0
hall 3 review minutes=0 lost=0 offline=0 unknown=3600 missing_reports=0 why=no_evidence
ACCEPT: OK 1
hall 1 decided minutes=5 lost=250 offline=3650 unknown=0 missing_reports=0 decision=5 by=ann
DECIDE: OK absent
REVIEW: OK 0
```

The report suggests five minutes for desk 1, and ACCEPT records them. Nothing shows what happened at desk 3, so it's in review until DECIDE records the absence.

## A supervisor's day
1. Before the exam, sign in with AUTH, add each room with ROOM and each seat with SEAT, and give each device its seat's code and key. Set a POLICY if you don't want every lost second given back.
2. During and after it, read REPORT for each seat's loss, and DISRUPTIONS for outages that hit a whole room or school.
3. Once the devices have caught up, send ACCEPT for each room, which records the suggested minutes of the seats that need no review.
4. Read REVIEW for the seats that are left. Look at each one's TIMELINE, and DECIDE it. You're done when the exam is over and REVIEW is empty.

### Requests
A request is one line. The reply is `OK …` or `ERR word`, and a listing is `OK n` followed by n lines. src/rejection.stet explains the usual `ERR` words. A name has 1 to 32 lower-case letters, digits and hyphens. A span is two RFC 3339 times in whole seconds, with a slash between them, and doesn't include its end.

| Request | What it does |
|-|-|
| `AUTH token` | Signs you in, and has to come first. The other requests are about that supervisor's school. |
| `ROOM exam room sitting [break…]` | Adds a room, or replaces its schedule. The sitting and the breaks are spans. |
| `ROOMS exam` | Lists the schedules. |
| `SEAT exam room desk` | Adds a seat if it's new, and returns its seat code and key. |
| `UNSEAT exam room desk` | Removes a seat that was added by mistake. It's refused if a device has reported for it, or it has any decision on record. |
| `POLICY [threshold step cap]` | Shows or sets your own policy, which starts as `0 1 1440`. A total loss of under `threshold` seconds earns nothing. Any other is rounded up to a multiple of `step` minutes, and limited to `cap` minutes. |
| `REPORT exam` | Lists each seat's verdict, minutes and seconds. |
| `REVIEW exam` | Lists just the seats that need review. |
| `TIMELINE exam room desk` | Lists when a seat was lost, unknown, offline or in conflict. |
| `DISRUPTIONS exam` | Lists each disruption, as in `span room hall seats=30 frozen=9 silent=1 offline=20` or `span school rooms=4 seats=…`. |
| `DECIDE exam room desk decision reason [lost=N]` | Records a decision, and returns the seat's new verdict. |
| `ACCEPT exam room reason` | Records the minutes that your report suggests for a room's undecided seats, and lists their new lines. |
| `DECISIONS exam` | Lists every decision ever made, with seats in REPORT's order and each seat's oldest first. |

### Reading a report
A seat's *exam time* is its sitting, with any extra time and without its breaks. In a report, `lost` is the seconds of exam time that a device showed to be frozen, and `unknown` is those that nothing has reported. `offline` is the usable seconds whose reports were over 30 seconds late. `missing_reports` counts the holes in the heartbeats' numbers. Only `lost` earns minutes. A report leaves out the last 30 seconds, and changes as more heartbeats arrive.

| Verdict | Meaning |
|-|-|
| `unaffected` | Its exam is over, and it was usable throughout. |
| `pending` | It has lost nothing so far. |
| `minor` | It lost less than the threshold. |
| `extra` | It lost time, and earns those minutes. |
| `review` | A person has to decide, and `minutes` covers only the loss that's been shown. |
| `decided` | A person decided on its minutes, and that holds. |
| `absent` | A person recorded its candidate as absent, and that holds. It counts in no disruption. |

A seat that's in review has a `why`, which lists its reasons in this order. All but `changed` are called the *usual reasons*.

| Reason | Meaning |
|-|-|
| `no_evidence` | None of its exam time was reported. |
| `gaps` | Some of its exam time wasn't reported. |
| `conflict` | A second was reported as both usable and frozen, as when a candidate moves to a spare laptop. That second earns no time. |
| `clock` | A new datagram got `EARLY` once the sitting had begun, or over 50 did at any time. |
| `overflow` | A datagram got `FULL`. |
| `over_cap` | It earned more than your policy's cap. |
| `after_hand_in` | Some of the loss came after a hand-in, so ask whether its exam was reopened. |
| `never_usable` | It has lost time and no usable exam time, so ask whether anyone was there. |
| `changed` | Its decision doesn't hold. |

A room is disrupted while at least half of its seats at work, and at least two, are frozen, silent or offline, for ten seconds or more. A school is disrupted while the same share of its rooms are.

### Accepting a room's minutes
ACCEPT gives each undecided seat in the room the `minutes` that your own REPORT has for it at that moment, if that's over 0. Each is an ordinary decision in your name, and they're saved all together or not at all. The reply lists the new report line of each seat that got one, in REPORT's order, and is `OK 0` if none did. Read those lines, since a seat's extra time can send it to review.

It leaves alone a seat whose latest decision is minutes or an absence, whether or not that holds, and one that has used up its 20 decisions. It also leaves alone a seat that your report has in review, for any reason. Use DECIDE for that one, or ACCEPT again once the reason has gone, as when its device fills in a gap.

### Deciding a seat
A decision can be made before, during or after the exam, and replaces the seat's earlier ones for the whole school. Its `reason` is a name, such as `spare-laptop`. A seat may have 20, counting repeats and `none`, and then gets `ERR full`.

- **A number from 0 to 1440** is the seat's total extra minutes, which no policy limits. If it's over 0, and the seat has lost nothing and has none of the usual reasons for review, settled or not, it gets `ERR no_loss`.
- **`absent`** says that the candidate didn't come. It gets `ERR in_use` if any of the seat's exam time has been reported as usable, however recently.
- **`none`** leaves the seat as if it were undecided.

A loss can arrive after you've read the report. So any DECIDE may end with `lost=N`, where N is the `lost` that you read, in digits. It has to if its minutes, times 60, are less than the seat's `lost`. An absence counts as 0 minutes, and `none` never needs it. If it's needed and missing, or N isn't the seat's `lost` just before the decision, the reply is `ERR unseen` and nothing is recorded, so read the report again.

A decision settles only what showed when it was made. One of minutes *holds* whenever the seat's lost, unknown and conflicting seconds are each exactly those that showed just before it. An absence holds whenever none of the seat's exam time has been reported as usable, and if some has been reported as frozen, it needs those same seconds too. [A few rare things](#decisions-that-stop-holding) also stop a decision from holding.

While a decision holds, the seat is out of review under anyone's policy. Otherwise it's in review, as `changed`. Either way, its line gains `decision=15 by=ann` after `missing_reports`, and `minutes` is still the reader's own suggestion for the whole loss.

A seat's sitting ends later than its room's by its extra minutes, whether or not the decision holds. So a freeze in extra time is lost, and silence there is unknown unless a hand-in excuses it. The decision doesn't settle either, so decide again once you've seen them.

A line of DECISIONS has the seat, when, who, the decision, the reason, and the seat's totals just before it:

    hall 1 2026-10-14T23:05:00Z ann 15 outage lost=900 unknown=0

## What a device sends
A device sends a heartbeat every ten seconds, in a datagram of at most 1,200 bytes, and gets a receipt:

    BEAT seat-code device number start heartbeat... [END] signature
    ACK device number count server-time signature

- A heartbeat is runs of usable and frozen seconds, so `u4f6` is four usable and then six frozen. A device that was itself hung or off reports that time as frozen when it's back.
- The first heartbeat has that `number`, and begins at `start`, in Unix seconds. Any others follow on from it, which is how a device fills in its buffer. `END` says that the candidate then handed in, which excuses the silence after it if the hand-in [stands](#hand-ins).
- `device` is a name that it picks. It numbers its heartbeats from 1, and picks a new name if it has to start again.
- `signature` is the HMAC-SHA-256, in hex, of all that's before the last space. Its key is the text that SEAT returned, and replies are signed in the same way. A malformed or wrongly signed datagram gets no reply.
- `ACK` means that the heartbeats are on disk, so a device keeps each one, and sends it again, until it gets that. `EARLY` in place of `ACK` means that the datagram ends over 30 seconds in the future, and `FULL` means that the seat has no room for it. See [Refused datagrams](#refused-datagrams).
- A device should send a heartbeat before the exam, and set its clock by the reply. It then has to correct the `start` of each heartbeat that it still holds, which makes a new datagram.

## Rare cases and limits

### Hand-ins
- A hand-in stands only if at least ten minutes of exam time before it were reported, as usable or frozen. Only a seat's latest hand-in can stand.
- Any report from later in the sitting cancels it, even one from a break. A report from after the sitting cancels it only while the seat has missing reports.
- A seat gets `after_hand_in` if it lost a second at or after any hand-in that's later than the sitting's start, whether or not that hand-in stands.

### Refused datagrams
- An exact copy of a datagram that got `EARLY` gets `EARLY` again, however late, and changes nothing. A seat remembers 50 such datagrams, and a 51st sends it to review, even before the exam. That one and any later ones can be saved once their time comes. They then count like any late report, and can reopen a decision.
- A device shouldn't keep resending what got `FULL`, since that can shut out its seat's other heartbeats. The seat is already in review.

### Decisions that stop holding
- No decision holds while the seat has a reason `clock`, `overflow` or `after_hand_in` that it didn't have then. Once a decision has settled the reason, another `EARLY` doesn't reopen one of minutes, and another `FULL` doesn't reopen any.
- So a later `FULL` doesn't end an absence that saw `overflow`, even if a device's whole exam gets it.
- An absence stops holding when a datagram gets `EARLY` in any later second, at or after the sitting's start, unless it's a copy of one of the 50 that the seat remembers. It can be recorded again, but if this server's clock was set back to before that `EARLY`, it won't hold until it's recorded in that second or later.
- An absence holds only while its room's sitting shares at least one second with the sitting that the room had when it was recorded. It can be recorded again for the new sitting.

### Limits of ACCEPT and DECIDE
- ACCEPT doesn't list the seats that it passes over, so read REVIEW afterward. Nor does it top up its own earlier minutes, so a seat that loses more needs a DECIDE.
- A freeze that outlasts the sitting shows a piece at a time, as each decision's extra time reaches more of it.
- A seat's 20th decision is its last, even if it doesn't hold, which can leave the seat in review for good.

### Other errors
- DECIDE gives `ERR unseen` only if it has no other refusal to give. Any extra word but `lost=N` gets `ERR args`.
- Five errors close the connection. They're `unknown`, `denied`, `busy`, `long` (for a line of over 2,048 bytes) and `down`.
- After `down`, a write may or may not have happened, and any but DECIDE is safe to repeat. A repeated DECIDE is a new decision, which also settles what the first one's minutes brought to light, so look at DECISIONS first.

### What it can't tell
- **A laptop that's shut** after some usable exam time can't be told from one that froze. Unless its candidate had handed in, it earns minutes for the rest of the sitting with no review, and ACCEPT records them.
- **A clock that's behind** can't be told from a late report. It shifts the seat's evidence earlier, and shows only as offline time. With a clock that's ten minutes behind, a freeze in the first ten minutes isn't counted, and a later hand-in can make the seat `unaffected`. A hand-in in those minutes looks like a practice run's, so time that's frozen after it can earn minutes without a review.
- **A clock that's fast, on a device that's offline throughout,** never gets `EARLY`. It can hide a freeze, by shifting it past the sitting's end.
- **A datagram that someone holds back** until its time has come never gets `EARLY` either, so it's saved like any late report. That takes no key. If it's from a device whose clock was ahead, it counts for the wrong time, and hides that the clock was wrong. It can cover a gap, and so take a seat out of review, as `unaffected` or with minutes that it didn't lose then.

### Limits for whoever runs the server
- A journal that's cut short opens without its later changes, so check any copy of the data folder before relying on it.
- A seat's key can't be replaced, and a seat with the same names gets the same key. So a new data folder needs a new SEAT_SECRET.
- ROOM keeps no record of who changed a schedule, though a change can alter a seat's result.
- TOKENS holds about 2,600 supervisors.
- Seats with many short freezes cost time and memory, and one school can use up either within its quotas. The figures under [Speed](#speed) are for ordinary seats, unless they say otherwise.

## What's proved
`stet prove` checks these for every input. Each is a claim beside the code that it's about, or in src/proofs, which has the proofs that nothing calls.

The proofs take a device's times and hand-ins at its word, and "What it can't tell" says where that can mislead. They trust the store's library, and say nothing of a request that panics. They also rely on the jobs under "What's only tested".

A seat's sitting includes its extra time. "Goes to review" means unless a decision holds.

### A seat's verdict
These hold for any seat, with any schedule, policy and evidence.
- Its loss is the number of seconds, over 30 seconds ago, that were in the sitting, outside every break, reported as frozen and never reported as usable. Each counts once. A seat that was usable throughout gets no minutes.
- If even one second of exam time, over 30 seconds ago, has no evidence, it goes to review, unless that second follows a hand-in that stands. A hand-in stands only if at least ten minutes of exam time were reported before it, and no more of the sitting after it. If anything later was reported, `missing_reports` has to be 0 as well.
- It's only called unaffected if it was shown to be usable for the whole exam, or for all of it up to a hand-in that stands, which is at least ten minutes. No second of its exam may have been reported as frozen.
- It goes to review if a second of exam time, over 30 seconds ago, was reported as both usable and frozen, or if it has on record a `FULL`, an `EARLY` since the sitting began, or a 51st different `EARLY`.
- It goes to review if any of its loss came after any hand-in that's later than the sitting's start.
- It goes to review if it has a loss, and no second of exam time, over 30 seconds ago, was reported as usable.
- Its minutes are what the policy gives. A loss that reaches the threshold is given back in full, or goes to review.

### Heartbeats
- What's passed to the store is what was parsed from the signed text, after the signature check passed with the key for that seat. It can change only that seat's row.
- Saving a datagram adds exactly its usable and frozen seconds, so order and repeats can't change those. It also keeps its numbers and any hand-in. That a datagram is saved when there's room, and doesn't get `FULL`, is only tested.
- No change to the store forgets a usable or frozen second, that a report came on time, a heartbeat's number, a hand-in, a refused datagram that it remembered, or an `EARLY` or a `FULL` that's on record. The time of an `EARLY` may be replaced by a later one. This is also checked on every change.
- The first 50 datagrams that get `EARLY` are noted in the seat's evidence. Once that's stored, a copy of one gets `EARLY` and changes nothing. So it never puts the seat into review, or takes it out, whatever was decided for it. Nor does a copy of a later one, while the seat is undecided. Recognizing a copy, by the SHA-256 of its signed text, is only tested.
- No receipt is sent until the store has confirmed the change, or the heartbeats or their refusal were found in what it had already saved. Neither a forgery nor a repeat of what's saved, or of a remembered refusal, counts against a seat's pace. Replays of other datagrams are only tested.

### Decisions
- A decision of minutes keeps a seat out of review only while its lost, unknown and conflicting seconds are those that showed just before it. So does an absence, unless none of the seat's exam time has been reported, and it never does once any is reported as usable. Neither does while the seat has a reason `clock`, `overflow` or `after_hand_in` that it didn't have then. That's so for any later schedule, evidence, policy and time.
- An absent seat goes back to review if a datagram that it doesn't remember gets `EARLY` in a later second than the absence, at or after the sitting's start. No later evidence takes it out.
- A new absence keeps a seat out of review only while its room's sitting shares a second with the one that it was recorded under.
- A decision of minutes or an absence that leaves the seat's extra time as it was holds at once, for every reader, unless it's an absence and the seat already has an `EARLY` for a later second, as when this server's clock was set back. That it goes on holding, or holds again, is only tested.
- The seat's sitting ends later by its latest decision's minutes. Beyond that, a decision changes none of its seconds or suggested minutes.
- Given a seat's evidence and record, the rule for deciding refuses just what "Deciding a seat" says, and then changes nothing. Otherwise it notes the totals that showed. That DECIDE refuses nothing else, and which `ERR` it gives, are only tested.
- No request records an absence, or minutes, that give a seat less time than its report had as lost just before, unless it's a DECIDE that names exactly that loss.
- A DECIDE that gets `OK` is on its seat's record, with who made it, when and why. The `OK` comes only once the store has confirmed the change.
- No change to the store loses or alters a decision, or removes its seat. This is also checked on every change.
- A decision about one seat never changes another's line in a report.

### ACCEPT
- It adds one decision to each seat that's due one under "Accepting a room's minutes", and changes no other seat's decisions. So it never replaces the minutes or the absence that someone decided.
- It never decides a seat that its sender's report has in review. No request but DECIDE does.
- Nor does any request but DECIDE give extra time to a seat if none of its exam was reported as usable.
- Each decision is in its sender's name, for the minutes that their policy suggested for the seat just then.
- While the store is working, a well-formed ACCEPT is refused just when the school has no such room, and then changes nothing.
- The minutes that it gives make up for all of the loss that shows. It never decides a seat that has an unknown second, or that lost time after a hand-in that's later than the sitting's start.
- All of its decisions are one change to the store, and `OK` is returned only once the store has confirmed that. That a crash keeps all of a change or none is only tested.

### Schools
- No request changes another school's data, or a colleague's policy, and SEAT only picks a seat of the supervisor's own school.
- Whatever other schools have saved, and under whatever names, a query gets the same reply, a command the same outcome and a heartbeat the same receipt. That includes refusals. But schools share the machine, so one's load can slow another, or fill the disk.

## What's only tested
`stet test --scripts` tests these jobs, and no proof covers them.
- The server parses requests, signs supervisors in, works out keys, checks signatures, and keeps to paces and quotas.
- Each proved rule is given the time, and the right seat's evidence, schedule and policy within a school. That includes the evidence on which a DECIDE is judged.
- A schedule, a policy, an `EARLY` and a `FULL` are put on record, and what's stored survives a crash or a power failure.
- A device is sent the right one of `ACK`, `EARLY` and `FULL`. REPORT, REVIEW, TIMELINE, DECISIONS and ACCEPT list all that they should, and each line has the right text.
- A report leaves out 30 seconds. The proofs use whatever figure the code has.
- Offline time, missing reports and disruptions are counted correctly. Disruptions and their counts are compared with a plain model on drawn exams.

## Speed
test/statewide.py runs the built server. With SCHOOLS=500 it has 100,000 seats, which took about 30,000 datagrams a second and 90 MB on a machine with four cores. They need 10,000 a second. A decision holds up other writes for about 0.1 ms, or 2 ms if its seat has all the spans that it may. An ACCEPT holds them up, for every school, until its whole room is done. That took 0.02 s for 3,000 ordinary seats, and about 11 s when they all had all the spans that they may, which slow/fullest.sh runs.
