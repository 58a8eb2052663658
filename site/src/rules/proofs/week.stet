part of week

proof fn whole_in_any_order(
  a: [Purchase],
  b: [Purchase],
  household: Household,
  week: WeekIndex,
  moves: Moves,
) {
  require is_permutation(a, b) and is_whole_list(b, household, week, moves)
  claim is_whole_list(a, household, week, moves)

  permutation_distinct(a, b, purchase => purchase)
  prove every purchase: Purchase { a.has(purchase) == b.has(purchase) }
}
