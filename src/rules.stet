// The rules of SPEC.md, for claims. They're written apart from the code that they judge, and call
// none of it.
import ./plan { Move, Plan, Station }

pub spec fn is_next_step(plan: Plan, move: Move) -> Bool {
  match (move.from, move.to) {
    (:input, :chamber(to)) => step(plan, to) == 1
    (:chamber(from), :chamber(to)) => step(plan, to) == step(plan, from) + 1
    (:chamber(from), :output) => every other in plan.chambers { other.step <= step(plan, from) }
    (:input, :output) => plan.chambers.is_empty()
    else => false
  }
}

spec fn step(plan: Plan, chamber: Size) -> Int {
  if chamber < plan.chambers.size { plan.chambers[chamber].step } else { 0 }
}

// The wafers in a chamber after these moves, if it began with `start`.
pub spec fn wafers_in(chamber: Size, start: Int, made: [Move]) -> Int {
  start
    + made.count(move => move.to == :chamber(chamber))
    - made.count(move => move.from == :chamber(chamber))
}

// The chamber never holds two wafers, is never picked from while empty, and ends as it began.
pub spec fn can_start_with(chamber: Size, start: Int, moves: [Move]) -> Bool {
  wafers_in(chamber, start, moves) == start
    and every made in 0..=moves.size { 0 <= wafers_in(chamber, start, moves[..made]) <= 1 }
}

pub spec fn is_valid_cycle(plan: Plan) -> Bool {
  plan.moves.size > 0
    and (every move in plan.moves { is_next_step(plan, move) })
    and every chamber in 0..plan.chambers.size {
      can_start_with(chamber, 0, plan.moves) or can_start_with(chamber, 1, plan.moves)
    }
}
