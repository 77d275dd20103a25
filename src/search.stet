// Times every regular order of a tool's moves, and keeps the best safe ones.
//
// The largest tools have 645,120 orders. Each takes a few microseconds, so none has to be skipped.
import ./plan { Move, Plan, Station }
import ./recipe { Order, Recipe }
import ./route
import ./timetable

const max_offers = 5

// `travel` is the arm's travel time in one cycle, loaded and empty together.
pub data Offer { order: Order, moves: List<Move>, cycle: Int, travel: Int }

pub data Shortlist {
  // The best comes first.
  offers: List<Offer> = [],
  // Some order was left out because a travel time that it needs is blank.
  has_blanks: Bool = false,
}

pub fn best_orders(plan: Plan) -> Shortlist {
  steps = recipe.of(plan)
  var best = Shortlist {}, trial = copy plan
  for round in steps.all_rounds() {
    for start in steps.all_starts(round) {
      order = Order { round, start }
      trial.moves = steps.moves(order)
      best.weigh(trial, order)
    }
  }

  for offer in best.offers {
    trial.moves = offer.moves
    if route.follow(trial).fault is not none { panic("every regular order is a valid cycle") }
  }

  best
}

// `trial` has the order's moves.
fn Shortlist.weigh(edit self, trial: Plan, order: Order) {
  cycle = timetable.safe_cycle(trial) catch _ {
    @has_blanks = true
    return
  }

  if cycle is some(time) {
    admit(edit @offers, Offer { order, moves: trial.moves, cycle: time, travel: travel_of(trial) })
  }
}

fn admit(edit offers: List<Offer>, take offer: Offer) {
  var at = offers.size
  while at > 0 and offer.beats(offers[at - 1]) { at -= 1 }
  offers.insert(at, offer)
  offers.truncate(max_offers)
}

fn travel_of(plan: Plan) -> Int {
  var total = 0
  for row, move in plan.moves {
    previous = plan.moves[if row == 0 { plan.moves.size - 1 } else { row - 1 }]
    total += trip(plan, previous.to, move.from) + trip(plan, move.from, move.to)
  }

  total
}

fn trip(plan: Plan, from: Station, to: Station) -> Int {
  plan.travel_time(from, to) else panic("an order that's been timed has all its trips")
}

fn Offer.beats(self, other: Offer) -> Bool {
  if @cycle != other.cycle { return @cycle < other.cycle }
  if @travel != other.travel { return @travel < other.travel }
  for row, ours in @moves {
    theirs = other.moves[row]
    if ours.from != theirs.from { return is_above(ours.from, theirs.from) }
    if ours.to != theirs.to { return is_above(ours.to, theirs.to) }
  }

  false
}

// Compares two stations' rows on the Travel sheet.
fn is_above(one: Station, other: Station) -> Bool {
  match (one, other) {
    (:output, _) | (_, :input) => false
    (:input, _) | (_, :output) => true
    (:chamber(first), :chamber(second)) => first < second
  }
}
