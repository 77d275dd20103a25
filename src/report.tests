import ./plan { Millis }
import ./random_plans { Draw, random_plan }
import ./robot { play }
import ./samples { plan_of }

fn causes(plan: Plan) -> Text {
  times = timetable.of(plan)
  List
    .filled_by(plan.moves.size, row => cause_of_wait(plan, times, row)?.words(plan) else "-")
    .join(", ")
}

test "the arm waits for a process to end" {
  expect causes(plan_of("iA AB Bo", [(1, 100, none), (2, 50, none)])) == "-, A process, B process"
}

test "the arm holds back for a chamber's limit" {
  expect causes(plan_of("Bo AB iA", [(1, 20, 15), (2, 100, none)])) == "B process, -, A limit"
}

// A, C and D make a chain of 371 ms, which takes two cycles to come round.
test "a cycle of 185.5 ms is rounded up, and says where" {
  plan =
    plan_of("Co BD AC iB Do iA", [(1, 100, none), (1, 100, none), (2, 101, none), (2, 100, none)])
  expect timetable.of(plan).cycle == 186
  expect causes(plan) == "C process, -, A process, -, D process, rounding"
}

test "a wait can be for a process, and then for rounding" {
  plan = plan_of("iA BC AB Co", [(1, 100, none), (2, 100, none), (3, 101, none)])
  expect causes(plan) == "-, B process, A process, C process + 1 rounding"
}

test "a chain that's three cycles long can be rounded up by 2 ms" {
  chambers: List<(plan.Step, Millis, Millis?)> = [
    (1, 12, none),
    (2, 45, none),
    (2, 46, none),
    (3, 12, none),
  ]
  plan = Plan { ..plan_of("Do iA BD AB Do iA CD AC", chambers, travel: 0), place: 3 }
  expect timetable.of(plan).cycle == 55 and timetable.of(scaled(plan, 3)).cycle == 163
  expect causes(plan).ends_with("A process + 2 rounding")
}

fn check_rounding(plan: Plan) {
  times = timetable.of(plan) catch :takes_no_time { return }
  loops = pacing_loops(plan, times)
  for row, timing in times.rows {
    cause = cause_of_wait(plan, times, row)
    expect (cause is none) == (timing.arm_wait == 0)
    expect loops.any(found => (cause?.rounding else 0) <= found.spare)
  }
}

test "each wait has a cause, and rounding is at most what the pacing loop leaves over" (
  seed: u64,
  draw: Draw,
) {
  check_rounding(random_plan(seed, max_moves: 12))
  check_rounding(draw.plan())
}

// The chambers whose wafers overstay for longer if one pick is made sooner, and the other picks
// stay where they are. Returns none if that takes a wafer too early.
fn hurry(plan: Plan, times: Timetable, row: Size, by: Int) -> List<Station>? {
  var waits = times.rows.map(timing => timing.arm_wait)
  waits[row] -= by
  waits[(row + 1) % waits.size] += by
  var harmed = List<Station>()
  for at, timing in try play(plan, waits) {
    if timing.overstay > times.rows[at].overstay { harmed.push(plan.moves[at].from) }
  }

  harmed
}

// The same plan, with every time so many times as long.
fn scaled(plan: Plan, by: Int) -> Plan {
  var slow = Plan { ..plan, pick: plan.pick * by, place: plan.place * by }
  for trip, time in plan.travel { slow.travel[trip] = time * by }
  for edit chamber in slow.chambers {
    chamber.process *= by
    chamber.max_wait = chamber.max_wait.map(ms => Millis(ms * by))
  }

  slow
}

fn check_causes(plan: Plan) {
  times = timetable.of(plan) catch :takes_no_time { return }
  for row, timing in times.rows {
    cause = cause_of_wait(plan, times, row) else continue
    expect hurry(plan, times, row, cause.rounding) is some([])
    harm = hurry(plan, times, row, cause.rounding + 1)
    move = plan.moves[row]
    match cause.reason {
      some(:processing(_)) => {
        expect harm is none and cause.words(plan).starts_with("{plan.name_of(move.from)} process")
      }
      some(:holding(_)) => {
        expect harm is some([station]) and station == move.to
        expect cause.words(plan).starts_with("{plan.name_of(move.to)} limit")
      }
      none => expect cause.rounding == timing.arm_wait and cause.words(plan) == "rounding"
    }

    // Rounding is only blamed if a finer clock would give a shorter cycle.
    if cause.rounding > 0 and times.late_rows().is_empty() {
      expect cause.rounding < plan.moves.size
      expect timetable.of(scaled(plan, 1000)).cycle < times.cycle * 1000
    }
  }
}

test "hurrying a pick breaks just the rule that its cause names" (seed: u64, draw: Draw) {
  check_causes(random_plan(seed))
  check_causes(draw.plan())
}

// A chain through all four chambers needs 74.5 ms, and 0.1 alone needs 75.
test "rounding isn't blamed in a cycle that's exact" {
  plan = Draw {
    steps: [(2, 44, none), (1, 6, none), (1, 19, 0)],
    order: [21; 12],
    travel: [1, 3, 3, 2, 0, 0, 0],
    pick: 3,
    place: 0,
  }.plan()

  times = timetable.of(plan)
  expect times.cycle == 75 and bottleneck(plan, times) == "0.1"
  expect not causes(plan).contains("rounding")
  check_causes(plan)
}

// These two lines of chambers make chains of waits that are two cycles long.
test "so does hurrying a pick in a cycle that was rounded" {
  (a, b, c, d) = (each(99, 100), each(60, 100, 101), each(100, 101), each(90, 101))
  limit: Millis? = each(none, 0, 30)
  check_causes(plan_of("Co BD AC iB Do iA", [
    (1, a, limit),
    (1, b, none),
    (2, c, none),
    (2, d, limit),
  ]))
}

test "a wafer's finishing time carries across the boundary" {
  // The cycle is 130 ms. A is loaded at its very end, and B at 110.
  plan = plan_of("Bo AB iA", [(1, 100, none), (2, 50, none)])
  times = timetable.of(plan)
  expect ready_time(plan, times, 0, 0) == 100 and ready_time(plan, times, 0, 3) == 230
  expect ready_time(plan, times, 1, 0) == 30 and ready_time(plan, times, 1, 2) == 160
}

test "a wafer may have finished before the cycle begins" {
  plan = plan_of("Bo AB iA", [(1, 5, none), (2, 7, none)])
  expect ready_time(plan, timetable.of(plan), 1, 0) == -13
  expect longest_wait(plan, timetable.of(plan), 1) == 23
}

test "the hourly output counts every wafer of the cycle, and is rounded down" {
  single = plan_of("Ao iA", [(1, 69_970, none)])
  expect wafers_per_hour(single.moves, timetable.of(single).cycle) == "51.42"
  twins = plan_of("Ao iA Bo iB", [(1, 970, none), (1, 970, none)])
  expect wafers_per_hour(twins.moves, timetable.of(twins).cycle) == "7,200.00"
}

test "the bottleneck is the slowest chamber, or else the arm" {
  slow = plan_of("Bo AB iA", [(1, 100, none), (2, 50, none)])
  expect bottleneck(slow, timetable.of(slow)) == "A"
  quick = plan_of("Bo AB iA", [(1, 5, none), (2, 7, none)])
  expect bottleneck(quick, timetable.of(quick)) == "the arm"
}

// Without its limit, B could be loaded sooner.
fn paced_by_limit(limit: Millis?) -> Plan {
  chambers: List<(plan.Step, Millis, Millis?)> = [
    (1, 68, none),
    (2, 31, limit),
    (2, 79, none),
    (3, 68, none),
    (3, 44, none),
  ]
  plan_of("CD AB iA Do BE AC iA Eo", chambers, travel: 2)
}

test "a limit that slows the cycle is named" {
  (limited, free) = (paced_by_limit(7), paced_by_limit(none))
  expect bottleneck(limited, timetable.of(limited)) == "A, B limit, C, D"
  expect timetable.of(limited).cycle > timetable.of(free).cycle
  check_pace(limited)
}

// The pick in row `to` is at least `gap` after the one in row `from`, so many cycles later.
data Link { from: Size, to: Size, gap: Int, laps: Int, name: Text? }

fn links_of(plan: Plan, times: Timetable) -> List<Link> {
  var links = List<Link>()
  rows = plan.moves.size
  for row, move in plan.moves {
    carry = plan.pick + plan.travel[(move.from, move.to)] + plan.place
    next = (row + 1) % rows
    gap = carry + (plan.travel.get((move.to, plan.moves[next].from)) else 0)
    links.push(Link { from: row, to: next, gap, laps: Int(next == 0), name: none })

    :chamber(index) = move.to else continue
    chamber = plan.chambers[index]
    var ahead = row + 1
    while plan.moves[ahead % rows].from != move.to { ahead += 1 }
    (unload, laps, stay) = (ahead % rows, ahead / rows, carry + chamber.process)
    links.push(Link { from: row, to: unload, gap: stay, laps, name: chamber.name })

    // A limit that can't be kept counts as the wait that it's stretched to.
    limit = max(chamber.max_wait else continue, longest_wait(plan, times, index) else 0)
    name = "{chamber.name} limit"
    links.push(Link { from: unload, to: row, gap: -(stay + limit), laps: -laps, name })
  }

  links
}

// `spare` is how much of the cycles that it spans the loop leaves over.
data Loop { names: Text, spare: Int }

// The loops that begin with this path, and wouldn't fit in a shorter cycle.
fn tight_loops(links: [Link], path: List<Link>, cycle: Int) -> List<Loop> {
  (first, at) = (path[0].from, path[path.size - 1].to)
  if at == first {
    spare = path.sum(link => link.laps * cycle - link.gap)
    if spare >= path.sum(link => link.laps) { return [] }
    names = Set.of(path.filter_map(link => link.name)).keys().sorted()
    return [Loop { names: if names.is_empty() { "the arm" } else { names.join(", ") }, spare }]
  }

  if at < first or path.any(link => link.from == at) { return [] }
  links.filter(link => link.from == at).flat_map(link => tight_loops(links, path + [link], cycle))
}

// The loops that go through just what's said to pace the cycle.
fn pacing_loops(plan: Plan, times: Timetable) -> List<Loop> {
  links = links_of(plan, times)
  links
    .flat_map(link => tight_loops(links, [link], times.cycle))
    .filter(found => found.names == bottleneck(plan, times))
}

fn check_pace(plan: Plan) {
  times = timetable.of(plan) catch :takes_no_time { return }
  expect not pacing_loops(plan, times).is_empty()
}

test "what paces the cycle is on a loop of waits that rules out a shorter one" (
  seed: u64,
  draw: Draw,
) {
  check_pace(random_plan(seed, max_moves: 12))
  check_pace(draw.plan())
}

test "speeding up all that isn't said to pace the cycle gains nothing" (seed: u64) {
  var plan = random_plan(seed)
  times = timetable.of(plan)
  names = bottleneck(plan, times).split_text(", ").map(name => Text(name))
  for index, chamber in copy plan.chambers {
    if names.has("{chamber.name} limit") {
      plan.chambers[index].max_wait =
        max(chamber.max_wait else 0, longest_wait(plan, times, index) else 0)
    } else {
      plan.chambers[index].max_wait = none
      if not names.has(chamber.name) { plan.chambers[index].process = 0 }
    }
  }

  expect timetable.of(plan).cycle == times.cycle
}

test "the hourly output is the rate at which wafers go in, to a hundredth below" (
  seed: u64,
  longest: Millis,
) {
  plan = random_plan(seed, max_process: longest)
  times = timetable.of(plan)
  (whole, some(fraction)) =
    wafers_per_hour(plan.moves, times.cycle).cut('.') else panic("it has a point")
  expect fraction.size == 2
  hundredths = (whole.replace(",", "") + fraction).to_int() else panic("it's a number")

  // In 100 hours, `fed / cycle` wafers go in.
  fed = plan.moves.count(move => move.from == :input) * 100 * 60 * 60 * 1000
  expect hundredths * times.cycle <= fed < (hundredths + 1) * times.cycle
}
