// Why granting the wishes one at a time gives the best timing.
part of wishes

spec fn is_by_event(network: [List<Constraint>]) -> Bool {
  every event, links in network {
    every link in links { link.from == event }
  }
}

spec fn allows(network: [List<Constraint>], period: Int, timing: Solution) -> Bool {
  timing.period == period
    and timing.times.size == network.size
    and every links in network { are_met(links, timing.times, period) }
}

// How much later an event is in the other timing.
spec fn delay_in(other: Solution, timing: Solution, event: Int) -> Int {
  if not 0 <= event < min(other.times.size, timing.times.size) { return 0 }
  other.times[event] - timing.times[event]
}

// Whatever delay of `start` is beyond an event's room reaches that event.
spec fn are_forced(
  network: [List<Constraint>],
  timing: Solution,
  start: Int,
  wanted: Int,
  room: [Int],
) -> Bool {
  every other: Solution {
    every event, spare in room {
      if allows(network, timing.period, other) and spare < wanted {
        delay_in(other, timing, event) >= delay_in(other, timing, start) - spare
      }
    }
  }
}

// The room at a link's end is no more than the room at its beginning and its slack.
spec fn is_passed_on(link: Constraint, timing: Solution, room: [Int]) -> Bool {
  room.size == timing.times.size
    and link.from < room.size
    and link.to < room.size
    and timing.times[link.to] - room[link.to] + link.laps * timing.period
      >= timing.times[link.from] - room[link.from] + link.gap
}

spec fn is_queued(queue: [(Int, Size)], event: Int, room: Int) -> Bool {
  any entry in queue { entry.0 == room and entry.1 == event }
}

spec fn is_within(wishes: [Constraint?], allowed: [Int?], timing: Solution) -> Bool {
  allowed.size == wishes.size and every at, most in allowed {
    if most is some(ms) { shortfall(wishes[at], timing) <= ms }
  }
}

// The network allows just the rivals that fall short by no more than is allowed.
spec fn enforces(
  network: [List<Constraint>],
  constraints: [Constraint],
  wishes: [Constraint?],
  allowed: [Int?],
  start: Solution,
) -> Bool {
  every other: Solution {
    allows(network, start.period, other)
      == (is_rival(constraints, start, other) and is_within(wishes, allowed, other))
  }
}

// Of the first `done` wishes, each is kept unless it won't fit with the earlier ones.
spec fn are_kept_in_order(
  constraints: [Constraint],
  wishes: [Constraint?],
  start: Solution,
  kept: [Int?],
  done: Int,
) -> Bool {
  kept.size == wishes.size
    and (every at, most in kept {
      if most is some(ms) { at < done and ms == 0 }
    })
    and every other: Solution {
      every at, most in kept {
        if at < done
            and most is none
            and is_rival(constraints, start, other)
            and every earlier in 0..at {
              kept[earlier] is none or shortfall(wishes[earlier], other) == 0
            } {
          shortfall(wishes[at], other) > 0
        }
      }
    }
}

// Of the first `done` wishes, each that wasn't kept is allowed the least shortfall that will fit.
spec fn are_allowed_least(
  constraints: [Constraint],
  wishes: [Constraint?],
  start: Solution,
  kept: [Int?],
  allowed: [Int?],
  done: Int,
) -> Bool {
  allowed.size == wishes.size
    and kept.size == wishes.size
    and (every at, most in allowed {
      if at < done and kept[at] is none { most is not none } else { most == kept[at] }
    })
    and every other: Solution {
      every at, most in allowed {
        if most is some(least)
            and kept[at] is none
            and is_rival(constraints, start, other)
            and every earlier, its in allowed {
              if its is some(ms) and (earlier < at or kept[earlier] is not none) {
                shortfall(wishes[earlier], other) <= ms
              }
            } {
          shortfall(wishes[at], other) >= least
        }
      }
    }
}

proof fn least_allowed_is_best(
  constraints: [Constraint],
  wishes: [Constraint?],
  start: Solution,
  kept: [Int?],
  allowed: [Int?],
  timing: Solution,
) {
  require are_kept_in_order(constraints, wishes, start, kept, wishes.size),
    are_allowed_least(constraints, wishes, start, kept, allowed, wishes.size)
  require is_rival(constraints, start, timing), is_within(wishes, allowed, timing)
  claim comes_closest(constraints, wishes, timing)
}
