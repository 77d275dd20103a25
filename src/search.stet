// Times every regular order of a tool's moves, and keeps the best safe ones.
//
// The largest tools have 645,120 orders. Each takes a few microseconds, so none has to be skipped.
import ./legs
import ./order_rules {
  are_moves_of, has_all_trips, is_better, is_round, is_start, total_travel, travel_in,
}
import ./plan { Move, Plan, Station }
import ./recipe { Order, Recipe }
import ./route
import ./rules { avoids_down_chambers, is_next_step }
import ./timetable
import ./timing_rules { is_safe, is_safe_cycle }

part proofs/search

const max_offers = 5

// `travel` is the arm's travel time in one cycle, loaded and empty together.
pub data Offer { order: Order, moves: List<Move>, cycle: Int, travel: Int }

pub data Shortlist {
  // The best comes first.
  offers: List<Offer> = [],
  // Some order was left out because a travel time that it needs is blank.
  has_blanks: Bool = false,
}

pub fn best_orders(plan: Plan) -> Shortlist {
  // Every offer is a regular order that gets a ✓, with just its cycle time and travel time.
  claim if succeeds {
    every offer in result.offers { offer.is_true(plan, recipe.of(plan)) }
  }

  // No offer uses a chamber that's out of service, or gets round one by skipping its step.
  claim if succeeds {
    every offer in result.offers {
      every move in offer.moves {
        avoids_down_chambers(plan, move) and is_next_step(plan, move)
      }
    }
  }

  // They're different orders, the best comes first, and none of the best five is missed.
  claim if succeeds { are_ranked(result.offers) }
  claim if succeeds {
    every other: Offer {
      if other.is_true(plan, recipe.of(plan)) { is_accounted_for(result.offers, other) }
    }
  }

  claim if succeeds {
    result.has_blanks == any other: Offer { other.needs_blank(plan, recipe.of(plan)) }
  }

  claim if recipe.of(plan) returns _ { succeeds }

  steps = recipe.of(plan)
  var best = Shortlist {}, trial = copy plan
  rounds = steps.all_rounds()
  for done, round in rounds {
    // The offers are the best of the orders that have been tried so far.
    invariant best.is_sound(plan, steps) and identical(trial, Plan { ..plan, moves: trial.moves })
    invariant every offer in best.offers { rounds[..done].has(offer.order.round) }
    invariant every other: Offer {
      if rounds[..done].has(other.order.round) { best.has_weighed(plan, steps, other) }
    }

    starts = steps.all_starts(round)
    for tried, start in starts {
      // The same holds partway through this round's starts.
      invariant best.is_sound(plan, steps) and identical(trial, Plan { ..plan, moves: trial.moves })
      invariant every offer in best.offers {
        is_past(offer.order, rounds[..done], round, starts[..tried])
      }

      invariant every other: Offer {
        if is_past(other.order, rounds[..done], round, starts[..tried]) {
          best.has_weighed(plan, steps, other)
        }
      }

      order = Order { round: copy round, start }
      best.weigh(plan, steps, order, edit trial)
    }
  }

  for checked, offer in best.offers {
    invariant every at in 0..checked { best.offers[at].is_true(plan, steps) }

    trial.moves = offer.moves
    if route.follow(trial).fault is not none { panic("every regular order is a valid cycle") }

    // That was all that the offer still needed for its ✓.
    proof timetable.safe_cycle_is_shown(trial, offer.cycle)
  }

  best
}

// `trial` is a copy of the plan, which gets each order's moves in turn.
fn Shortlist.weigh(edit self, plan: Plan, steps: Recipe, order: Order, edit trial: Plan) {
  proved require @is_sound(plan, steps) and identical(trial, Plan { ..plan, moves: trial.moves })
  proved require is_round(steps, order.round) and is_start(steps, order.round, order.start)
  proved require every offer in @offers { offer.order != order }
  claim @is_sound(plan, steps) and identical(trial, Plan { ..plan, moves: trial.moves })
  claim every offer in @offers { offer.order == order or (old @offers).has(offer) }
  claim every other: Offer {
    if other.order == order or (old self).has_weighed(plan, steps, other) {
      @has_weighed(plan, steps, other)
    }
  }

  trial.moves = steps.moves(order)
  prove every other: Offer {
    if other.order == order and other.is_regular(steps) {
      identical(with_moves(plan, other), trial)
    }
  }

  cycle = timetable.safe_cycle(trial) catch _ {
    @has_blanks = true
    return
  }

  if cycle is some(time) {
    admit(edit @offers, Offer { order, moves: trial.moves, cycle: time, travel: travel_of(trial) })
  }
}

fn admit(edit offers: List<Offer>, take offer: Offer) {
  proved require are_ranked(offers) and every listed in offers { listed.order != offer.order }
  claim are_ranked(offers)
  claim every listed in offers { listed == old offer or (old offers).has(listed) }
  claim every other: Offer {
    if other == old offer or is_accounted_for(old offers, other) { is_accounted_for(offers, other) }
  }

  at = offers.find_where(listed => offer.beats(listed)) else offers.size
  prove every other: Offer {
    if at < offers.size and is_better(other, offer) { is_better(other, offers[at]) }
  } by {
    better_is_transitive(other, offer, offers[at])
  }

  offers.insert(at, offer)
  offers.truncate(max_offers)
}

fn travel_of(plan: Plan) -> Int {
  claim result == total_travel(plan)

  var total = 0
  for row in 0..plan.moves.size {
    invariant total == range_list(0, row).sum(done => travel_in(plan, done))

    trips = legs.trips_of(plan, row) catch _ { panic("an order that's timed has all its trips") }
    total += trips.empty + trips.loaded
  }

  total
}

fn Offer.beats(self, other: Offer) -> Bool {
  claim result == is_better(self, other)

  if @cycle != other.cycle { return @cycle < other.cycle }
  if @travel != other.travel { return @travel < other.travel }
  for row, ours in @moves {
    theirs = other.moves[row]
    if ours.from != theirs.from { return is_above(ours.from, theirs.from) }
    if ours.to != theirs.to { return is_above(ours.to, theirs.to) }
  }

  false
}

// Compares two stations' rows on the Travel sheet.
fn is_above(one: Station, other: Station) -> Bool {
  match (one, other) {
    (:output, _) | (_, :input) => false
    (:input, _) | (_, :output) => true
    (:chamber(first), :chamber(second)) => first < second
  }
}
