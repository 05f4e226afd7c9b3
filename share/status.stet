// How a piece ends, unless it's split or joined. Matrix is rock that held no fossil.
pub type Outcome = bone | matrix

// Where a piece stands, as the screens put it. `tone` is a class for its badge.
pub table Status | label: Str     | tone: Literal {
  unassigned     | "To assign"    | "to-assign"
  on_bench       | "On the bench" | "on-bench"
  handed_in      | "Handed in"    | "for-review"
  bone           | "Finished"     | "finished"
  matrix         | "Matrix only"  | "closed"
  split          | "Split"        | "closed"
  joined         | "Joined"       | "closed"
}
