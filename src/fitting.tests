fn hold(shortest: Breaths, longest: Breaths, uses: Uses = 1) -> Hold {
  Hold { limits: Limits { shortest, longest }, uses }
}

test "spare breaths are shared in proportion to each hold's range" {
  expect fit([hold(2, 6), hold(5, 5), hold(10, 30)], 29) == [4, 5, 20]
  expect fit([hold(2, 6, uses: 4), hold(2, 6), hold(2, 6, uses: 2)], 28) == [4, 4, 4]
}

test "rounding the narrow holds isn't all made up by a wide one" {
  // Each hold's share is two fifths of its range.
  breaths = fit([hold(10, 110)] + List.filled(20, hold(1, 2)), 78)
  expect breaths[0] == 50
}

test "of two exact fits, the one that's in proportion is chosen" {
  expect fit([hold(3, 6, uses: 4), hold(5, 6), hold(4, 9, uses: 6)], 53) == [3, 5, 6]
}

test "holds stop at their limits" {
  expect fit([hold(2, 6), hold(5, 5)], each(0, 6, 7)) == [2, 5]
  expect fit([hold(2, 6), hold(5, 5)], each(11, 12, 1 << 50)) == [6, 5]
  expect fit([], 10) == []
}

test "an exact fit comes before proportion" {
  expect fit([hold(1, 9, uses: 2), hold(1, 9, uses: 3)], 9) == [3, 1]
}

test "a breath is left over, sooner than give it to one side only" {
  expect fit([hold(3, 8, uses: 2)], 11) == [5]
}

test "the largest limits don't overflow" {
  most = Int.max_value()
  expect fit([hold(1, most, uses: 3), hold(1, most, uses: 3)], 60) == [10, 10]
  expect fit([hold(most, most, uses: 3)], 60) == [most]
}

test "there are breaths to share only between the shortest class and the longest" {
  holds = [hold(2, 6, uses: 2), hold(5, 5)]
  expect [0, 9, 10, 16, 17, 99].map(budget => breaths_to_share(holds, budget)) == [0, 0, 1, 7, 0, 0]
}

type Small = Int where 1 <= it <= 7

// Tries every choice of breaths.
fn possible_totals(holds: [Hold]) -> Set<Int> {
  [first, ..] = holds else return Set.of([0])
  var totals = Set<Int>()
  for rest in possible_totals(holds[1..]) {
    for breaths in first.limits.shortest..=first.limits.longest {
      totals.add(rest + breaths * first.uses)
    }
  }

  totals
}

test "no choice within the limits fills the class better" (drawn: [(Small, Small, Small)]) {
  holds = drawn.first_items(5).map(((a, b, uses)) => hold(min(a, b), max(a, b), uses))
  totals = possible_totals(holds).keys().sorted()
  for budget in max(totals[0] - 2, 0)..totals[totals.size - 1] + 2 {
    var total = 0
    for at, breaths in fit(holds, budget) {
      expect holds[at].limits.shortest <= breaths <= holds[at].limits.longest
      total += breaths * holds[at].uses
    }

    expect total == (totals.last_where(possible => possible <= budget) else totals[0])
  }
}

test "holds that are alike end up within a breath of each other" (count: Small, uses: Small) {
  for budget in 0..count * uses * 9 {
    breaths = fit(List.filled(count, hold(2, 9, uses)), budget).sorted()
    expect breaths[count - 1] - breaths[0] <= 1
  }
}

test "like holds are within a breath of each other in each part, whatever is beside them" (
  kinds: [(Small, Small, Small); 3],
  picks: [u8; 5],
  seconds: u8,
) {
  holds = picks.map(pick => {
    (shortest, room, uses) = kinds[pick % kinds.size]
    hold(shortest, shortest + room, uses)
  })

  cut = each(0, 2)
  goals: List<Goal> = if cut == 0 { [] } else { [goal(cut, seconds)] }
  for budget in Int(shortest_total(holds))..=Int(longest_total(holds)) {
    breaths = fit_parts(holds, budget, goals, 1)
    for a in 0..holds.size {
      for b in 0..holds.size {
        if holds[a] == holds[b] and (a < cut) == (b < cut) { expect breaths[a] <= breaths[b] + 1 }
      }
    }
  }
}

test "equalizing changes just the like holds that are over a breath apart" {
  (narrow, wide) = (hold(3, 8), hold(3, 9))
  holds = [narrow, wide, narrow, hold(3, 8, uses: 2), narrow, wide]
  expect equalize(holds, [8, 4, 3, 3, 5, 5]) == [6, 4, 5, 3, 5, 5]
  expect equalize(holds, [5, 5, 6, 8, 5, 4]) == [5, 5, 6, 8, 5, 4]
}

fn every_choice(holds: [Hold]) -> List<List<Int>> {
  [first, ..] = holds else return [[]]
  var choices = List<List<Int>>()
  for rest in every_choice(holds[1..]) {
    for breaths in first.limits.shortest..=first.limits.longest { choices.push([breaths] + rest) }
  }

  choices
}

fn breaths_taken(holds: [Hold], choice: [Int]) -> Int {
  var total = 0
  for at, breaths in choice { total += breaths * holds[at].uses }
  total
}

// The whole breaths between the furthest hold and its exact share.
fn furthest_from_share(holds: [Hold], choice: [Int]) -> Int {
  shortest = breaths_taken(holds, holds.map(hold => Int(hold.limits.shortest)))
  longest = breaths_taken(holds, holds.map(hold => Int(hold.limits.longest)))
  var furthest = 0
  for at, hold in holds {
    stretch = (choice[at] - hold.limits.shortest) * (longest - shortest)
    share = (hold.limits.longest - hold.limits.shortest) * (breaths_taken(holds, choice) - shortest)
    furthest = max(furthest, (stretch - share).abs() / max(longest - shortest, 1))
  }

  furthest
}

test "no choice that's as full keeps nearer to proportion" (drawn: [(Small, Small, Small)]) {
  holds =
    drawn.first_items(4).map(((shortest, size, uses)) => hold(shortest, shortest + size - 1, uses))
  var nearest = Map<Int, Int>()
  for choice in every_choice(holds) {
    distance = furthest_from_share(holds, choice)
    edit so_far = nearest.get_or_insert(breaths_taken(holds, choice), distance)
    so_far = min(so_far, distance)
  }

  for budget, distance in nearest {
    expect furthest_from_share(holds, fit(holds, budget).map(breaths => Int(breaths))) == distance
  }
}

test "holds that are done once are each less than a breath from their share" (sizes: [Small]) {
  holds = sizes.first_items(12).map(size => hold(1, size * size))
  for budget in 0..holds.sum(hold => hold.limits.longest) by 3 {
    expect furthest_from_share(holds, fit(holds, budget).map(breaths => Int(breaths))) == 0
  }
}

fn goal(first_hold: Size, seconds: Size) -> Goal { Goal { first_hold, seconds } }

test "each part's holds stretch in proportion to make up its own total" {
  holds = [hold(2, 6), hold(2, 10), hold(2, 6), hold(2, 10)]
  expect fit_parts(holds, 20, [goal(2, 35)], 5) == [3, 4, 5, 8]
}

test "of two starts that are equally near, the earlier is taken" {
  holds = [hold(1, 9, uses: 2), hold(1, 99)]
  expect fit_parts(holds, 20, [goal(1, 35)], 5) == [3, 14]
  expect fit_parts(holds, 20, [goal(1, 36)], 5) == [4, 12]
}

test "a full class comes before a start, and an earlier start before a later one" {
  expect fit_parts([hold(1, 20), hold(1, 2, uses: 10)], 25, [goal(1, 55)], 5) == [15, 1]
  expect fit_parts([hold(1, 9), hold(1, 2), hold(1, 99)], 20, [goal(1, 10), goal(2, 50)], 5)
    == [2, 2, 16]
}

test "the largest limits and times don't overflow in parts" {
  most = Int.max_value()
  expect fit_parts([hold(1, most, uses: 3), hold(1, most, uses: 3)], 60, [goal(1, 30)], 5)
    == [2, 18]
  expect fit_parts([hold(most, most, uses: 3), hold(1, 2)], 60, [goal(1, 30)], 5) == [most, 1]
  expect fit_parts([hold(1, most), hold(1, most)], 32, [goal(1, 1 << 53)], 1 << 50) == [8, 24]
}

// What a choice is judged by, in order. Less is better.
fn rank(holds: [Hold], choice: [Int], goals: [Goal], breath: Int) -> List<Int> {
  var scores: List<Int> = [-breaths_taken(holds, choice)]
  for wanted in goals {
    start = breaths_taken(holds, choice[..wanted.first_hold]) * breath
    scores.extend([(start - wanted.seconds).abs(), start])
  }

  scores
}

test "no choice is fuller, or as full with nearer starts" (
  drawn: [(Small, Small, Small, u8?); 4],
  breath: Small,
) {
  var holds = List<Hold>(), goals = List<Goal>(), seconds = 0
  for at, (a, b, uses, gap) in drawn {
    holds.push(hold(min(a, b), max(a, b), uses))
    seconds += gap else continue
    goals.push(goal(at, seconds))
  }

  choices = every_choice(holds).sorted_by(choice => rank(holds, choice, goals, breath))
  for budget in Int(shortest_total(holds))..=breaths_taken(holds, choices[0]) + 1 {
    best = choices.first_where(choice => breaths_taken(holds, choice) <= budget)
      else panic("the shortest fits")
    fitted = fit_parts(holds, budget, goals, breath).map(breaths => Int(breaths))
    expect choices.has(fitted)
    expect rank(holds, fitted, goals, breath) == rank(holds, best, goals, breath)
  }
}
