import ./random_plans { random_plan }
import ./robot { play }
import ./samples { plan_of, with_down }

fn problem_with(moves: Str) -> Text? {
  Review.new(plan_of(moves, [(1, 5, none), (2, 7, none)])).problem()
}

test "the example is valid" {
  review = Review.new(plan.example())
  expect review.problem() is none
  expect review.summary() == "Cycle 69,000 ms for 1 wafer · 52.17 wafers/hour · paced by Etch"
}

test "each fault is put in words" {
  expect problem_with("") == "There are no moves yet."
  expect problem_with("iB") == "Move 1: In to B skips step 1."
  expect problem_with("iA Ao") == "Move 2: A to Out skips step 2."
  expect problem_with("AA") == "Move 1: A to A repeats step 1."
  expect problem_with("BA") == "Move 1: B to A goes back to step 1."
  expect problem_with("oA") == "Move 1: nothing can be picked from Out."
  expect problem_with("Ai") == "Move 1: nothing can be placed at In."
  expect problem_with("Bo Bo") == "Move 2: B is empty."
  expect problem_with("iA iA") == "Move 2: A already holds a wafer."
  expect problem_with("iA") == "The cycle can't repeat: A starts empty and ends full."
  expect problem_with("Bo") == "The cycle can't repeat: B starts full and ends empty."
}

// A and B do step 1, C does step 2, and D does step 3.
fn problem_without(down: Str, moves: Str) -> Text? {
  start = plan_of(moves, [(1, 5, none), (1, 5, none), (2, 5, none), (3, 5, none)])
  Review.new(with_down(start, down)).problem()
}

test "a chamber that's out of service is a move's first fault, and From comes before To" {
  expect problem_without("A C", "Do AC") == "Move 2: A is out of service."
  expect problem_without("A C", "Do CA") == "Move 2: C is out of service."
  expect problem_without("C", each("Do iC", "Do oC", "Do Ci")) == "Move 2: C is out of service."
  expect problem_without("B", "AC BC") == "Move 2: B is out of service."
}

test "an earlier move's fault is named before a chamber that's out of service" {
  expect problem_without("C", "iA iA AC") == "Move 2: A already holds a wafer."
}

test "a step can't be skipped because its chambers are out of service, even the last" {
  expect problem_without("A B", "iC CD Do") == "Move 1: In to C skips step 1."
  expect problem_without("C", "iA AD Do") == "Move 2: A to D skips step 2."
  expect problem_without("D", "iA AC Co") == "Move 3: C to Out skips step 3."
  expect problem_without("A B C D", "io") == "Move 1: In to Out skips step 1."
}

test "a chamber that's down stops the first move that uses it, or else changes nothing" (
  seed: u64,
) {
  before = Review.new(random_plan(seed))
  moves = before.plan.moves
  for index, chamber in before.plan.chambers {
    after = Review.new(with_down(before.plan, chamber.name))
    match moves.find_where(move => move.from == :chamber(index) or move.to == :chamber(index)) {
      some(first) => {
        expect after.problem() == "Move {first + 1}: {chamber.name} is out of service."
        expect after.summary() == "No cycle time yet"
        for row in 0..moves.size { expect after.is_at_fault(row) == (row == first) }
      }
      none => expect after.outcome == before.outcome and after.route == before.route
    }
  }
}

test "a missing travel time is asked for" {
  review = Review.new(Plan { ..plan.example(), travel: Map() })
  expect review.problem() == "Enter the travel time from Etch to Dry."
  expect review.summary() == "No cycle time yet"
}

test "waits that are too long are named and counted" {
  expect Review.new(plan_of("Bo AB iA", [(1, 5, 20), (2, 7, 0)])).problem()
    == "Move 1: the wafer in B waits 23 ms too long, and no timing of these moves keeps every limit."
      + " 2 waits are too long in all."
}

test "one wafer that overstays in two chambers isn't called two wafers" {
  plan = plan_of("iA Do AB CD BC", [(1, 5, 0), (2, 5, 0), (3, 5, none), (4, 5, none)])
  review = Review.new(plan)
  expect review.route.holdings[2][0] == 3 and review.route.holdings[4][1] == 3
  expect review.problem()
    == "Move 3: the wafer in A waits 25 ms too long, and no timing of these moves keeps every limit."
      + " 2 waits are too long in all."
}

test "the verdict names the first wait that an arm finds too long, and counts them" (seed: u64) {
  plan = random_plan(seed)
  seen = play(plan, timetable.of(plan).rows.map(row => row.arm_wait)) else panic("none is early")
  problem = Review.new(plan).problem()
  first = seen.find_where(row => row.overstay > 0) else {
    expect problem is none
    return
  }

  (chamber, count) = (plan.name_of(plan.moves[first].from), seen.count(row => row.overstay > 0))
  expect problem
    == "Move {first + 1}: the wafer in {chamber} waits {seen[first].overstay.with_commas()} ms too long, "
      + "and no timing of these moves keeps every limit."
      + if count > 1 { " {count} waits are too long in all." } else { "" }
}

test "a move's story gives the cause of the arm's wait and of the wafer's" {
  review = Review.new(plan_of("Bo AB iA", [(1, 20, 15), (2, 100, none)]))
  expect review.explain(0) == "Runs from 0 to 25. Waits 5 ms for B to finish."
  expect review.explain(1)
    == "Runs from 25 to 45. The wafer is ready at 20, while the arm is on move 1."
  expect review.explain(2) == "Runs from 45 to 130. Waits 65 ms for A's wait limit."
}

test "a wait that began in the last cycle says so" {
  review = Review.new(plan_of("Bo AB iA", [(1, 5, none), (2, 7, none)]))
  expect review.explain(0).ends_with("ready at 47 in the last cycle, while the arm is on move 3.")
}

test "a wafer that's kept where it is for the next chamber's sake says so" {
  review = Review.new(plan_of("Co BC AB iA", [(1, 20, none), (2, 60, 0), (3, 200, none)]))
  expect review.explain(2)
    == "Runs from 50 to 210. Waits 140 ms for B's wait limit. The wafer is ready at 20, while the arm is on move 1."
}

test "a wafer's wait may begin in its own move, and a wait may be for rounding" {
  expect Review.new(plan_of("Ao iA Bo iB", [(1, 45, none), (1, 0, none)])).explain(0)
    == "Runs from 0 to 20. The wafer is ready at 5, while the arm is on its way."
  held = Review.new(plan_of("iA AB Co BC", [(1, 30, none), (2, 40, 0), (3, 200, none)]))
  expect held.explain(1)
    .ends_with("for B's wait limit. The wafer is ready at 50, and is held there.")
  chambers: List<(plan.Step, plan.Millis, plan.Millis?)> = [
    (1, 100, none),
    (1, 100, none),
    (2, 101, none),
    (2, 100, none),
  ]
  expect Review.new(plan_of("Co BD AC iB Do iA", chambers))
    .explain(5)
    .ends_with("Waits 1 ms to make the cycle a whole number of ms.")
}

test "a cycle that takes no time, or starts empty, says so" {
  expect Review.new(plan_of("iA Ao", [(1, 0, none)], travel: 0)).problem()
    == "Every time in this cycle is 0."
  expect Review.new(plan_of("iA Ao", [(1, 5, none)])).explain_start()
    == "Every chamber starts empty."
}

test "a waiting wafer's story names the move in which it was finished" (seed: u64) {
  review = Review.new(random_plan(seed))
  :timed(times) = review.outcome else panic("a random plan is valid")
  for row, timing in times.rows {
    wait = timing.wafer_wait else 0
    expect review.explain(row).contains("is ready at") == (wait > 0)
    if wait == 0 { continue }
    is_earlier = wait > timing.pick
    ready = timing.pick - wait + if is_earlier { times.cycle } else { 0 }
    busy = times.rows.find_where(other => other.start <= ready < other.done) else panic("no gaps")
    when = "ready at {ready.with_commas()}{if is_earlier { " in the last cycle" } else { "" }}, "
    expect review.explain(row).contains(when)
    expect review.explain(row).ends_with("{when}while the arm is on move {busy + 1}.")
      == (busy != row)
  }
}
