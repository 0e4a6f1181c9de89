fn two_percent(counts: Counting) -> Limits {
  Limits { threshold: Threshold { percent: 2, counts } }
}

test "without limits, every change counts in full" (change: Change) {
  expect Limits {}.apply(change).counted == change
}

test "a change that only reaches the threshold is ignored" {
  limits = two_percent(each(Counting.all))
  expect limits.apply(2).counted == 0
  expect limits.apply(-2).counted == 0
}

test "past the threshold, either the whole change counts or just the excess" {
  expect two_percent(:whole).apply(2.0001).counted == 2.0001
  expect two_percent(:whole).apply(-5).counted == -5
  expect two_percent(:excess).apply(2.0001).counted == 0.0001
  expect two_percent(:excess).apply(-5).counted == -3
}

test "rises and falls have separate caps" {
  limits = Limits { max_rise: 10, max_fall: 0 }
  expect limits.apply(9).counted == 9
  expect limits.apply(11).counted == 10
  expect limits.apply(-1).counted == 0
  expect Limits { max_rise: 10 }.apply(-50).counted == -50
}

test "the cap applies to what the threshold leaves" {
  expect Limits { ..two_percent(:excess), max_rise: 10 }.apply(15)
    == LimitedChange { measured: 15, after_threshold: 13, counted: 10 }
  expect Limits { ..two_percent(:whole), max_rise: 1 }.apply(3).counted == 1
}
