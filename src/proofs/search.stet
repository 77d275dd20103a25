// What an offer promises, and why keeping five at a time never loses one of the best.
part of search

spec fn with_moves(plan: Plan, offer: Offer) -> Plan { Plan { ..plan, moves: offer.moves } }

// It's one of the orders to weigh, with that order's moves.
spec fn Offer.is_regular(self, steps: Recipe) -> Bool {
  is_round(steps, @order.round)
    and is_start(steps, @order.round, @order.start)
    and are_moves_of(steps, @order, @moves)
}

// If its moves are a valid cycle, they get a ✓ with just these figures.
spec fn Offer.is_timed(self, plan: Plan) -> Bool {
  is_safe_cycle(with_moves(plan, self), @cycle) and @travel == total_travel(with_moves(plan, self))
}

spec fn Offer.is_true(self, plan: Plan, steps: Recipe) -> Bool {
  @is_regular(steps) and @is_timed(plan) and is_safe(with_moves(plan, self))
}

spec fn Offer.needs_blank(self, plan: Plan, steps: Recipe) -> Bool {
  @is_regular(steps) and not has_all_trips(with_moves(plan, self))
}

spec fn are_ranked(offers: [Offer]) -> Bool {
  offers.size <= 5 and every later in 0..offers.size {
    every earlier in 0..later {
      offers[later].order != offers[earlier].order and not is_better(offers[later], offers[earlier])
    }
  }
}

// It's listed, or five are and it's better than none of them.
spec fn is_accounted_for(offers: [Offer], other: Offer) -> Bool {
  offers.has(other) or (offers.size == 5 and every offer in offers { not is_better(other, offer) })
}

spec fn Shortlist.is_sound(self, plan: Plan, steps: Recipe) -> Bool {
  are_ranked(@offers)
    and (every offer in @offers { offer.is_regular(steps) and offer.is_timed(plan) })
    and if @has_blanks {
      any other: Offer { other.needs_blank(plan, steps) }
    }
}

spec fn Shortlist.has_weighed(self, plan: Plan, steps: Recipe, other: Offer) -> Bool {
  (if other.is_true(plan, steps) { is_accounted_for(@offers, other) })
    and if other.needs_blank(plan, steps) { @has_blanks }
}

spec fn is_past(order: Order, rounds: [List<Int>], round: [Int], starts: [List<Int>]) -> Bool {
  rounds.has(order.round) or (order.round == round and starts.has(order.start))
}

proof fn better_is_transitive(first: Offer, second: Offer, third: Offer) {
  claim if is_better(first, second) and is_better(second, third) { is_better(first, third) }
}
