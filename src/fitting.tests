fn hold(shortest: Breaths, longest: Breaths, uses: Uses = 1) -> Hold {
  Hold { limits: Limits { shortest, longest }, uses }
}

test "spare breaths are shared in proportion to each hold's range" {
  expect fit([hold(2, 6), hold(5, 5), hold(10, 30)], 29) == [4, 5, 20]
  expect fit([hold(2, 6, uses: 4), hold(2, 6), hold(2, 6, uses: 2)], 28) == [4, 4, 4]
}

test "holds stop at their limits" {
  expect fit([hold(2, 6), hold(5, 5)], each(0, 6, 7)) == [2, 5]
  expect fit([hold(2, 6), hold(5, 5)], each(11, 12, 1 << 50)) == [6, 5]
  expect fit([], 10) == []
}

test "an exact fit comes before an even share" {
  expect fit([hold(1, 9, uses: 2), hold(1, 9, uses: 3)], 9) == [3, 1]
}

test "a breath is left over, sooner than give it to one side only" {
  expect fit([hold(3, 8, uses: 2)], 11) == [5]
}

test "the largest limits don't overflow" {
  most = Int.max_value()
  expect fit([hold(1, most, uses: 3), hold(1, most, uses: 3)], 60) == [10, 10]
  expect fit([hold(most, most, uses: 3)], 60) == [most]
}

test "there are breaths to share only between the shortest class and the longest" {
  holds = [hold(2, 6, uses: 2), hold(5, 5)]
  expect [0, 9, 10, 16, 17, 99].map(budget => breaths_to_share(holds, budget)) == [0, 0, 1, 7, 0, 0]
}

type Small = Int where 1 <= it <= 7

// Tries every choice of breaths.
fn possible_totals(holds: [Hold]) -> Set<Int> {
  [first, ..] = holds else return Set.of([0])
  var totals = Set<Int>()
  for rest in possible_totals(holds[1..]) {
    for breaths in first.limits.shortest..=first.limits.longest {
      totals.add(rest + breaths * first.uses)
    }
  }

  totals
}

test "no choice within the limits fills the class better" (drawn: [(Small, Small, Small)]) {
  holds = drawn.first_items(5).map(((a, b, uses)) => hold(min(a, b), max(a, b), uses))
  totals = possible_totals(holds).keys().sorted()
  for budget in max(totals[0] - 2, 0)..totals[totals.size - 1] + 2 {
    var total = 0
    for at, breaths in fit(holds, budget) {
      expect holds[at].limits.shortest <= breaths <= holds[at].limits.longest
      total += breaths * holds[at].uses
    }

    expect total == (totals.last_where(possible => possible <= budget) else totals[0])
  }
}

test "holds that are alike end up within a breath of each other" (count: Small, uses: Small) {
  for budget in 0..count * uses * 9 {
    breaths = fit(List.filled(count, hold(2, 9, uses)), budget).sorted()
    expect breaths[count - 1] - breaths[0] <= 1
  }
}
