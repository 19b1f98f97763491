// Compares a docket's worksheet with the one that it would have with other explained gaps.
part of worksheet

// An explained gap never changes a credit or an end date.
pub proof fn explained_gaps_change_no_case(entered: Docket, explained_gaps: List<docket.Period>) {
  spec other = Docket { ..entered, explained_gaps }
  claim if prepare(entered) returns a and prepare(other) returns b { a.cases == b.cases }
}
