fn after(from: Size, to: Size, gap: Int, laps: Laps = 0) -> Constraint {
  Constraint { from, to, gap, laps, origin: :arm }
}

test "the longest loop sets the period" {
  solution = solve(2, [after(0, 1, 3), after(1, 0, 4, 1), after(1, 1, 9, 1)]) else panic("it fits")
  expect solution.period == 9 and solution.critical == [after(1, 1, 9, 1)]
}

test "a loop over two cycles is rounded up to a whole period" {
  expect solve(2, [after(0, 1, 5, 1), after(1, 0, 6, 1)])?.period == 6
}

test "a loop that fills the period exactly is critical, and not one that was rounded up to it" {
  (rounded, exact) = ([after(0, 1, 5, 1), after(1, 0, 6, 1)], [after(2, 2, 6, 1)])
  expect solve(3, each(rounded[..] + exact, exact[..] + rounded))?.critical == exact
}

test "a loop within one cycle that takes time has no solution" {
  expect solve(2, [after(0, 1, 5), after(1, 0, -4)]) is none
  expect solve(2, [after(0, 1, 5), after(1, 0, -5)])?.period == 0
}

test "a loop that runs backward limits the period" {
  expect solve(1, [after(0, 0, 7, 1), after(0, 0, -7, -1)])?.period == 7
  expect solve(1, [after(0, 0, 7, 1), after(0, 0, -6, -1)]) is none
}

type Event = Size where it < 3
type Gap = Int where -3 <= it <= 3

test "the period is the first that a search of all timings finds" (
  drawn: [(Event, Event, Gap, Laps); 5],
) {
  constraints = drawn.map(((from, to, gap, laps)) => after(from, to, gap, laps))
  solution = solve(3, constraints)
  expect solution?.period
    == List.filled_by(10, period => period).first_where(period => has_timing(constraints, period))
  if solution is some(found) { expect fits(constraints, found.times, found.period) }
}

test "the critical loop has time to spare only if a finer clock gives a shorter period" (
  drawn: [(Event, Event, Gap, Laps); 7],
) {
  found = solve(3, drawn.map(((from, to, gap, laps)) => after(from, to, gap, laps))) else return
  finer = solve(3, drawn.map(((from, to, gap, laps)) => after(from, to, 6 * gap, laps)))
  is_exact = found.critical.sum(link => link.gap - link.laps * found.period) == 0
  expect is_exact == (finer?.period == 6 * found.period)
}

fn fits(constraints: [Constraint], times: [Int], period: Int) -> Bool {
  constraints.all(link => times[link.to] + link.laps * period - times[link.from] >= link.gap)
}

// No event needs to be more than two constraints away from the first.
fn has_timing(constraints: [Constraint], period: Int) -> Bool {
  reach = 2 * (3 + period)
  for second in -reach..=reach {
    for third in -reach..=reach {
      if fits(constraints, [0, second, third], period) { return true }
    }
  }

  false
}
