// The expected values were worked out from the published formulas by a separate program.

fn shown(totals: [Int]) -> Text {
  found = estimate(totals) else return "none"
  "{found.estimate} in {found.lower_95} to {found.upper_95}"
}

fn totals_with(singletons: Size, doubletons: Size, others: [Int] = []) -> List<Int> {
  List.filled(singletons, 1) + List.filled(doubletons, 2) + others
}

expect shown([]) == "none"

test "with singletons and doubletons" {
  expect shown([1, 1, 4, 2, 5, 2, 4, 1, 2]) == "9.75 in 9.07 to 17.45"
  expect shown(totals_with(30, 12, List.filled(58, 9))) == "133.46 in 113.51 to 182.89"
  expect shown(totals_with(2, 500)) == "502.00 in 502.00 to 502.27"
}

test "with no doubletons" { expect shown([1, 1, 1, 5]) == "7.00 in 4.37 to 28.09" }

test "with fewer than two singletons, the estimate is the number observed" {
  expect shown([1]) == "1.00 in 1.00 to 2.55"
  expect shown([2, 3, 7]) == "3.00 in 3.00 to 4.01"
  expect shown([1, 2, 2, 40]) == "4.00 in 4.00 to 6.32"
  expect shown(totals_with(0, 1_000)) == "1000.00 in 1000.00 to 1176.84"
}

// Near 745 moths, the chance of missing a species is the smallest that a float can hold.
test "a very common species leaves no doubt" {
  for moths in 20..800 { expect shown([moths]) == "1.00 in 1.00 to 1.00" }
  expect shown([Int.max_value(), Int.max_value()]) == "2.00 in 2.00 to 2.00"
}

fn check_interval(totals: [Int]) {
  found = estimate(totals) else {
    expect totals.is_empty()
    return
  }

  expect Species.units(100 * totals.size) <= found.lower_95 <= found.estimate <= found.upper_95
}

test "the interval holds the estimate, and isn't below the number observed" (
  singletons: u8,
  doubletons: u8,
  others: List<u16>,
) {
  check_interval(totals_with(singletons, doubletons, others.map(n => Int(n) + 3)))
}

test "so it is at the extremes" {
  check_interval(totals_with(each(0, 1, 2, 3, 200_000), each(0, 1, 7, 199, 200_000)))
}
