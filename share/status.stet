// Where a piece stands, as the screens put it. `tone` is a class for its badge.
pub table Status | label: Str     | tone: Literal {
  unassigned     | "To assign"    | "to-assign"
  on_bench       | "On the bench" | "on-bench"
}
