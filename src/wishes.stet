// Delays a solution's events so that it comes as close as it can to some further constraints, the
// wishes, without changing its period.
//
// A table may have thousands of wishes, so solving it again for each would be too slow. One search
// for shortest paths (Dijkstra) finds how close a wish can come, and which events have to move.
// None moves further than it must, so each wait of the arm still has a cause.
import ./rules { is_no_worse }
import ./solver { Constraint, Solution, are_met }

part proofs/wishes

// The constraints in force, listed by the event that they begin at.
type Network = List<List<Constraint>>

// By how much a timing fails to meet a wish. A wish that's none is always met.
pub spec fn shortfall(wish: Constraint?, timing: Solution) -> Int {
  link = wish else return 0
  if link.from >= timing.times.size or link.to >= timing.times.size { return 0 }
  max(timing.times[link.from] + link.gap - link.laps * timing.period - timing.times[link.to], 0)
}

pub spec fn shortfalls(wishes: [Constraint?], timing: Solution) -> [Int] {
  claim result.size == wishes.size
  claim every at, ms in result { ms == shortfall(wishes[at], timing) }

  wishes.map(wish => shortfall(wish, timing))
}

// The other timing meets the constraints with the same events and period.
pub spec fn is_rival(constraints: [Constraint], timing: Solution, other: Solution) -> Bool {
  other.period == timing.period
    and other.times.size == timing.times.size
    and are_met(constraints, other.times, other.period)
}

pub spec fn comes_closest(
  constraints: [Constraint],
  wishes: [Constraint?],
  timing: Solution,
) -> Bool {
  every other: Solution {
    if is_rival(constraints, timing, other) {
      is_no_worse(
        shortfalls(wishes, timing),
        timing.period,
        shortfalls(wishes, other),
        other.period,
      )
    }
  }
}

// Meets each wish that fits with those before it. Then each of the others, in order, falls short by
// as little as it can.
pub fn grant_in_order(constraints: [Constraint], wishes: [Constraint?], edit timing: Solution) {
  proved require are_met(constraints, timing.times, timing.period)
  claim is_rival(constraints, old timing, timing) and comes_closest(constraints, wishes, timing)

  var network = network_of(timing.times.size, constraints)
  var allowed: List<Int?> = List.filled(wishes.size, none)
  for at, wish in wishes {
    invariant is_by_event(network) and allows(network, (old timing).period, timing)
    invariant enforces(network, constraints, wishes, allowed, old timing)

    // A wish is only passed over if no timing meets it along with those already kept.
    invariant are_kept_in_order(constraints, wishes, old timing, allowed, at)

    if grant(wish, edit network, edit timing, in_part: false) == 0 { allowed[at] = 0 }
  }

  spec kept = allowed
  for at, wish in wishes {
    invariant enforces(network, constraints, wishes, allowed, old timing)
    invariant are_allowed_least(constraints, wishes, old timing, kept, allowed, at)

    if allowed[at] is none {
      allowed[at] = grant(wish, edit network, edit timing, in_part: true)
    }
  }

  proof least_allowed_is_best(constraints, wishes, old timing, kept, allowed, timing)
}

fn network_of(events: Size, constraints: [Constraint]) -> Network {
  claim result.size == events and is_by_event(result)
  claim every other: Solution {
    (every links in result { are_met(links, other.times, other.period) })
      == are_met(constraints, other.times, other.period)
  }

  var network: Network = List.filled(events, [])
  for link in constraints { network[link.from].push(link) }

  network
}

// Returns the least by which the wish has to fall short. If that's 0, or the wish may be granted
// in part, the timing comes that close and the network keeps it there.
fn grant(wish: Constraint?, edit network: Network, edit timing: Solution, in_part: Bool) -> Int {
  proved require is_by_event(network) and allows(network, timing.period, timing)
  claim is_by_event(network) and allows(network, (old timing).period, timing) and result >= 0
  claim every other: Solution {
    if allows(old network, timing.period, other) { shortfall(wish, other) >= result }
  }

  claim every other: Solution {
    allows(network, timing.period, other)
      == (allows(old network, timing.period, other)
        and if result == 0 or in_part { shortfall(wish, other) <= result })
  }

  link = wish else return 0
  wanted = max(-link.slack(timing), 0)
  room = room_after(link, wanted, network, timing)

  // Any more delay would take the wish's own beginning along with it, and so gain nothing.
  delay = room[link.from]
  if delay == wanted or in_part {
    timing.times =
      List.filled_by(room.size, event => timing.times[event] + max(delay - room[event], 0))
    network[link.from].push(Constraint { ..link, gap: link.gap - (wanted - delay) })
  }

  wanted - delay
}

// For each event, how far the wish's end can be delayed before that event has to follow. The search
// goes no further than `wanted`, or than the room at the wish's beginning.
fn room_after(wish: Constraint, wanted: Int, network: Network, timing: Solution) -> List<Int> {
  proved require is_by_event(network) and allows(network, timing.period, timing)
  proved require wanted >= 0 and wish.from < network.size and wish.to < network.size
  claim result.size == network.size and result[wish.to] == 0
  claim every spare in result { 0 <= spare <= wanted }
  claim are_forced(network, timing, wish.to, wanted, result)
  claim every event, links in network {
    result[event] >= result[wish.from] or every link in links { is_passed_on(link, timing, result) }
  }

  var room = List.filled(network.size, wanted), queue = Heap<(Int, Size)>()
  room[wish.to] = 0
  queue.push((0, wish.to), (one, other) => one.0 < other.0)
  while queue.pop((one, other) => one.0 < other.0) is some((reached, event)) {
    // No event is given less room than it really has.
    invariant are_forced(network, timing, wish.to, wanted, room)
    invariant every spare in room { 0 <= spare <= wanted }
    invariant every at, links in network {
      room[at] >= room[wish.from]
        or is_queued(queue.items(), at, room[at])
        or every link in links { is_passed_on(link, timing, room) }
    }

    if reached != room[event] or reached >= room[wish.from] { continue }
    for done, link in network[event] {
      invariant room.size == network.size and room[wish.to] == 0 and room[event] == reached
      invariant every spare in room { 0 <= spare <= wanted }
      invariant are_forced(network, timing, wish.to, wanted, room)
      invariant every at in 0..done { is_passed_on(network[event][at], timing, room) }
      invariant every at, links in network {
        at == event
          or room[at] >= room[wish.from]
          or is_queued(queue.items(), at, room[at])
          or every other in links { is_passed_on(other, timing, room) }
      }

      through = reached + link.slack(timing)
      if through < room[link.to] {
        room[link.to] = through
        queue.push((through, link.to), (one, other) => one.0 < other.0)
      }
    }
  }

  room
}
