// The lines that a sheet's [clay] section can have.

pub table Setting | title: Str     | example: Str  | meaning: Str {
  name            | "name"         | "Harbor Buff" | "One of the page’s clays, or your own if you give its shrinkage."
  shrinkage       | "shrinkage"    | "12%"         | "How much of its wet length the clay has lost once it’s fired."
  leather_hard    | "leather hard" | "5%"          | "How much of its wet length the clay has lost by trimming time, up to its shrinkage. It’s 40% of that unless you say."
  trimming        | "trimming"     | "25%"         | "Clay added to each ball for trimming. It’s 25% unless you say."
  pots            | "pots"         | "12"          | "How many pots are in the order."
}

pub fn Setting.named(name: Str) -> Setting? { Setting.all.first_where(it => it.title == name) }
