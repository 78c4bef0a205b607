// Parses a supervisor's line into a request. README.md lists them.
import ./policy { Minutes, Policy, Seconds }
import ./rejection { Rejection }

pub type Request = query(Query) | command(Command)

pub type Query = policy

pub type Command = set_policy(Policy)

pub fn parse(line: [u8]) -> Request {
  text = line.utf8() else fail Rejection.unknown
  match text.words().list()[..] {
    ["POLICY"] => :query(:policy)
    ["POLICY", threshold, step, cap] => :command(:set_policy(parse_policy(threshold, step, cap)))
    ["POLICY", ..] => fail Rejection.args
    else => fail Rejection.unknown
  }
}

fn parse_policy(threshold: Str, step: Str, cap: Str) -> Policy {
  Policy {
    threshold: Seconds.of(parse_number(threshold)) else fail Rejection.bad,
    step: Minutes.of(parse_number(step)) else fail Rejection.bad,
    cap: Minutes.of(parse_number(cap)) else fail Rejection.bad,
  }
}

fn parse_number(word: Str) -> Int { word.parse_digits(10) else fail Rejection.bad }
