// Finds the shortest whole period at which a set of events can repeat.
//
// Each constraint puts one event at least so long after another. For a given period, pushing events
// later until all of those hold either settles (Bellman-Ford), or finds a loop of constraints that
// doesn't fit. That loop says how long the period has to be, or that no longer one will do.

// Why a constraint is there. The solver only passes this on.
pub type Origin = arm | process(chamber: Size) | limit(chamber: Size)

pub type Laps = Int where -1 <= it <= 1

// Event `to`, in the cycle that's `laps` later, comes at least `gap` after event `from`.
pub data Constraint { from: Size, to: Size, gap: Int, laps: Laps, origin: Origin }

pub data Solution {
  period: Int,
  times: List<Int>,
  // The loop that wouldn't fit in a shorter period. It's empty if the period is 0.
  critical: List<Constraint>,
}

fn Constraint.earliest(self, times: [Int], period: Int) -> Int {
  times[@from] + @gap - @laps * period
}

// Returns none if no period will do.
pub fn solve(events: Size, constraints: [Constraint]) -> Solution? {
  var period = 0, critical = List<Constraint>()
  loop {
    // Timing everything from an event on the critical loop, which gets a head start of one period,
    // means that each other event is late only because some constraint holds it back.
    var times = List.filled(events, 0)
    if critical.first() is some(anchor) { times[anchor.from] = period }

    too_long = settle(constraints, period, edit times)
      else return Solution { period, times, critical }
    laps = too_long.sum(link => Int(link.laps))
    if laps <= 0 { return none }
    period = too_long.sum(link => link.gap).ceil_div(laps)
    critical = too_long
  }
}

// Pushes events later until every constraint holds, or else returns a loop that doesn't fit.
fn settle(constraints: [Constraint], period: Int, edit times: List<Int>) -> List<Constraint>? {
  var pushed_by: List<Constraint?> = List.filled(times.size, none)
  loop {
    var last_pushed: Size? = none
    for constraint in constraints {
      earliest = constraint.earliest(times, period)
      if times[constraint.to] < earliest {
        times[constraint.to] = earliest
        pushed_by[constraint.to] = constraint
        last_pushed = constraint.to
      }
    }

    if loop_behind(try last_pushed, pushed_by) is some(links) { return links }
  }
}

// Follows the pushes back from an event. If they go round in a loop, that loop can't fit.
fn loop_behind(event: Size, pushed_by: [Constraint?]) -> List<Constraint>? {
  var at = event, is_seen = List.filled(pushed_by.size, false), trail = List<Constraint>()
  while not is_seen[at] {
    is_seen[at] = true
    link = try pushed_by[at]
    trail.push(link)
    at = link.from
  }

  entry = trail.find_where(link => link.to == at) else panic("a seen event is on the trail")
  trail[entry..].reversed()
}
