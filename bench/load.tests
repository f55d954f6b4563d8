// A round reads each of the first ids' numbers five times, and then those of the ids that follow.
fn expected_total(count: Int) -> Int {
  firsts = count * (count - 1) / 2
  5 * firsts + (firsts + count * count) + count
}

test "the load reads back every number that it put" {
  count: Size = each(0, 1, 7, 3000)
  expect with_int_keys(count, rounds: 2).total == 2 * expected_total(count)
  expect with_text_keys(count).total == expected_total(count)
}
