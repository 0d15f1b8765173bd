// What can be wrong with a sheet. Every problem belongs to a line, and lines count from 1.
import ./message { Message }

pub table Fault | label: Str {
  unreadable    | "can’t be read"
  unknown       | "unknown name"
  repeated      | "said twice"
  missing       | "incomplete"
  circular      | "circular"
  wall          | "impossible wall"
  size          | "impossible size"
  mismatch      | "won’t fit"
  capacity      | "out of reach"
}

pub data Problem { line: Int, fault: Fault, message: Message }

// The failure of a sheet that can't be drawn.
pub data Problems { all: List<Problem> } where not all.is_empty()

pub fn fail_if_any(problems: [Problem]) {
  if not problems.is_empty() {
    fail Problems { all: problems.sorted_by(problem => problem.line) }
  }
}
