// Parses a supervisor's line into a request. README.md lists them.
import time
import ./decisions { ExtraMinutes, Ruling }
import ./names { Name }
import ./policy { Minutes, Policy, Seconds }
import ./rejection { Rejection }
import ./schedule { Schedule }
import ./spans { Span }

pub type Request = query(Query) | command(Command)

pub type Query =
  | policy
  | rooms(exam: Name)
  | report(exam: Name)
  | review(exam: Name)
  | disruptions(exam: Name)
  | decisions(exam: Name)
  | timeline(exam: Name, room: Name, desk: Name)

pub type Command =
  | set_policy(Policy)
  | set_room(exam: Name, room: Name, schedule: Schedule)
  | add_seat(exam: Name, room: Name, desk: Name)
  | remove_seat(exam: Name, room: Name, desk: Name)
  | decide(exam: Name, room: Name, desk: Name, ruling: Ruling, reason: Name, named_loss: Size?)
  | accept(exam: Name, room: Name, reason: Name)

pub fn parse(line: [u8]) -> Request {
  text = line.utf8() else fail Rejection.unknown
  words = text.words().list()
  match words[..] {
    ["POLICY"] => :query(:policy)
    ["POLICY", threshold, step, cap] => :command(:set_policy(parse_policy(threshold, step, cap)))
    ["ROOM", exam, room, sitting, ..] =>
      :command(:set_room(parse_name(exam), parse_name(room), parse_schedule(sitting, words[4..])))
    ["ROOMS", exam] => :query(:rooms(parse_name(exam)))
    ["SEAT", exam, room, desk] =>
      :command(:add_seat(parse_name(exam), parse_name(room), parse_name(desk)))
    ["UNSEAT", exam, room, desk] =>
      :command(:remove_seat(parse_name(exam), parse_name(room), parse_name(desk)))
    ["DECIDE", exam, room, desk, ruling, reason, ..] => {
      named_loss = parse_named_loss(words[6..])  // `args` comes before `bad`.
      :command(
        :decide(
          parse_name(exam),
          parse_name(room),
          parse_name(desk),
          parse_ruling(ruling),
          parse_name(reason),
          named_loss,
        )
      )
    }
    ["ACCEPT", exam, room, reason] =>
      :command(:accept(parse_name(exam), parse_name(room), parse_name(reason)))
    ["REPORT", exam] => :query(:report(parse_name(exam)))
    ["REVIEW", exam] => :query(:review(parse_name(exam)))
    ["DISRUPTIONS", exam] => :query(:disruptions(parse_name(exam)))
    ["DECISIONS", exam] => :query(:decisions(parse_name(exam)))
    ["TIMELINE", exam, room, desk] =>
      :query(:timeline(parse_name(exam), parse_name(room), parse_name(desk)))
    [word, ..] if is_command(word) => fail Rejection.args
    else => fail Rejection.unknown
  }
}

fn is_command(word: Str) -> Bool {
  word is "POLICY" | "ROOM" | "ROOMS" | "SEAT" | "UNSEAT" | "REPORT" | "REVIEW" | "DISRUPTIONS"
    | "TIMELINE" | "DECIDE" | "ACCEPT" | "DECISIONS"
}

fn parse_policy(threshold: Str, step: Str, cap: Str) -> Policy {
  Policy {
    threshold: Seconds.of(parse_number(threshold)) else fail Rejection.bad,
    step: Minutes.of(parse_number(step)) else fail Rejection.bad,
    cap: Minutes.of(parse_number(cap)) else fail Rejection.bad,
  }
}

fn parse_ruling(word: Str) -> Ruling {
  match word {
    "absent" => :absent
    "none" => :undecided
    else => :minutes(ExtraMinutes.of(parse_number(word)) else fail Rejection.bad)
  }
}

// Reads what follows a decision's reason. A number that's too large to hold is just a wrong one.
fn parse_named_loss(words: [Str]) -> Size? {
  if words.is_empty() { return none }
  [word] = words else fail Rejection.args
  digits = word.strip_prefix("lost=") else fail Rejection.args
  some(digits.parse_size_clamped() else fail Rejection.args)
}

fn parse_schedule(sitting: Str, breaks: [Str]) -> Schedule {
  Schedule.of(parse_span(sitting), breaks.map(word => parse_span(word))) else fail Rejection.bad
}

// Reads two times with a slash between them.
fn parse_span(word: Str) -> Span {
  (start, some(end)) = word.cut('/') else fail Rejection.bad
  Span.between(parse_second(start), parse_second(end)) else fail Rejection.bad
}

fn parse_second(word: Str) -> Int {
  moment = time.parse(word) else fail Rejection.bad
  if moment.micros() % 1_000_000 != 0 { fail Rejection.bad }
  moment.seconds()
}

fn parse_name(word: Str) -> Name { Name.of(word) else fail Rejection.bad }

fn parse_number(word: Str) -> Int { word.parse_digits(10) else fail Rejection.bad }
