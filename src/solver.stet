// Finds the shortest whole period at which a set of events can repeat.
//
// Each constraint puts one event at least so long after another. For a given period, pushing events
// later until all of those hold either settles (Bellman-Ford), or finds a loop of constraints that
// doesn't fit. That loop says how long the period has to be, or that no longer one will do.

// Why a constraint is there. The solver only passes this on.
pub type Origin = arm | process(chamber: Size) | limit(chamber: Size)

pub type Laps = Int where -1 <= it <= 1

// Event `to`, in the cycle that's `laps` later, comes at least `gap` after event `from`.
pub data Constraint { from: Size, to: Size, gap: Int, laps: Laps, origin: Origin }

pub data Solution {
  period: Int,
  times: List<Int>,
  // A loop that wouldn't fit in a shorter period, and that fills this one exactly if any does. It's
  // empty if the period is 0.
  critical: List<Constraint>,
}

pub spec fn Constraint.is_met(self, times: [Int], period: Int) -> Bool {
  @from < times.size and @to < times.size and times[@to] + @laps * period >= times[@from] + @gap
}

pub spec fn are_met(constraints: [Constraint], times: [Int], period: Int) -> Bool {
  every constraint in constraints { constraint.is_met(times, period) }
}

fn Constraint.earliest(self, times: [Int], period: Int) -> Int {
  times[@from] + @gap - @laps * period
}

// How much later event `to` is than this constraint needs. Below 0, the constraint isn't met.
pub fn Constraint.slack(self, timing: Solution) -> Int {
  timing.times[@to] - @earliest(timing.times, timing.period)
}

// Returns none if no period will do.
pub fn solve(events: Size, constraints: [Constraint]) -> Solution? {
  claim if result is some(found) {
    found.period >= 0
      and found.times.size == events
      and are_met(constraints, found.times, found.period)
  }

  // If any timing works, one is found, and its period is no longer.
  claim every other: Solution {
    if other.period >= 0 and are_met(constraints, other.times, other.period) {
      result is some(found) and found.period <= other.period
    }
  }

  var period = 0, critical = List<Constraint>()
  loop {
    invariant every other: Solution {
      if other.period >= 0 and are_met(constraints, other.times, other.period) {
        period <= other.period
      }
    }

    // Timing everything from an event on the critical loop, which gets a head start of one period,
    // means that each other event is late only because some constraint holds it back.
    var times = List.filled(events, 0)
    if critical.first() is some(anchor) { times[anchor.to] = period }

    too_long = settle(constraints, period, edit times) else {
      critical = tighter_loop(constraints, period, times, critical)
        else return Solution { period, times, critical }
      continue
    }

    (gap, laps) = (too_long.sum(link => link.gap), too_long.sum(link => Int(link.laps)))
    if gap <= laps * period { panic("a loop of pushes never fits") }
    prove every other: Solution {
      if are_met(constraints, other.times, other.period) { gap <= laps * other.period }
    } by {
      chain_adds_up(too_long, other.times, other.period)
    }

    if laps <= 0 { return none }
    period = gap.ceil_div(laps)
    critical = too_long
  }
}

// The critical loop may have been rounded up to a period that another loop fills exactly. That one
// has to take its place, or an event would be late for a rounding that the period doesn't need.
fn tighter_loop(
  constraints: [Constraint],
  period: Int,
  times: [Int],
  critical: [Constraint],
) -> List<Constraint>? {
  if critical.sum(link => link.gap - link.laps * period) == 0 { return none }
  tight = constraints.filter(link => link.earliest(times, period) == times[link.to])
  var scratch = copy times
  settle(tight, period - 1, edit scratch)
}

// Pushes events later until every constraint holds, or else returns a loop that doesn't fit.
fn settle(constraints: [Constraint], period: Int, edit times: List<Int>) -> List<Constraint>? {
  claim times.size == (old times).size
  claim if result is none { are_met(constraints, times, period) }
  claim if result is some(links) {
    is_loop(links) and every link in links { constraints.has(link) }
  }

  var pushed_by: List<Constraint?> = List.filled(times.size, none)
  loop {
    var last_pushed: Size? = none
    for constraint in constraints {
      earliest = constraint.earliest(times, period)
      if times[constraint.to] < earliest {
        times[constraint.to] = earliest
        pushed_by[constraint.to] = constraint
        last_pushed = constraint.to
      }
    }

    if loop_behind(try last_pushed, pushed_by) is some(links) { return links }
  }
}

// Follows the pushes back from an event. If they go round in a loop, that loop can't fit.
fn loop_behind(event: Size, pushed_by: [Constraint?]) -> List<Constraint>? {
  proved require every to, push in pushed_by {
    if push is some(link) { link.to == to }
  }

  claim if result is some(links) {
    is_loop(links)
      and every link in links { link.to < pushed_by.size and pushed_by[link.to] == link }
  }

  var at = event, is_seen = List.filled(pushed_by.size, false), trail = List<Constraint>()
  while not is_seen[at] {
    invariant is_chain(trail) and if trail.size > 0 { trail[trail.size - 1].from == at }

    is_seen[at] = true
    link = try pushed_by[at]
    trail.push(link)
    at = link.from
  }

  entry = trail.find_where(link => link.to == at) else panic("a seen event is on the trail")
  trail[entry..]
}

// Each link ends at the event where the one before it begins.
spec fn is_chain(links: [Constraint]) -> Bool {
  every i in 1..links.size { links[i].to == links[i - 1].from }
}

spec fn is_loop(links: [Constraint]) -> Bool {
  links.size > 0 and is_chain(links) and links[0].to == links[links.size - 1].from
}

proof fn chain_adds_up(links: [Constraint], times: [Int], period: Int) {
  require links.size > 0, is_chain(links), are_met(links, times, period)
  claim times[links[0].to] + links.sum(link => Int(link.laps)) * period
    >= times[links[links.size - 1].from] + links.sum(link => link.gap)

  if links.size > 1 { chain_adds_up(links[..links.size - 1], times, period) }
}
