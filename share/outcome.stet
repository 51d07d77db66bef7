// How a postal area came out once everyone's mail was combined.
pub table Outcome | label: Str   | meaning: Str {
  pooled          | "Pooled"     | "Nobody had enough pieces alone, but together they reach the bulk rate."
  shared          | "Shared"     | "A large lot carries smaller ones to the bulk rate, and all share the savings."
  bulk            | "Bulk alone" | "Every lot has the bulk rate by itself, so pooling adds nothing."
  topped_up       | "Topped up"  | "Paying for the few missing pieces gets the bulk rate, and that postage is divided by pieces."
  standard        | "Standard"   | "Even together, there are too few pieces for the bulk rate."
}
