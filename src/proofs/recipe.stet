// Why building rounds and starts a number at a time makes each of them once.
part of recipe

spec fn is_extension(lists: [List<Int>], low: Int, high: Int, longer: [Int]) -> Bool {
  longer.size > 0
    and low <= longer[longer.size - 1] <= high
    and any list in lists { list == longer[..longer.size - 1] }
}

spec fn begins_round(steps: Int, size: Int, round: [Int]) -> Bool {
  round.size == size
    and round.first() == 0
    and every at in 1..round.size { 1 <= round[at] <= steps and not round[..at].has(round[at]) }
}

spec fn begins_start(steps: Recipe, round: [Int], size: Int, start: [Int]) -> Bool {
  start.size == size
    and start.first() == 0
    and every step in 1..start.size { can_hold(steps, round, step, start[step]) }
}

spec fn has_beginning(lists: [List<Int>], whole: [Int], size: Int) -> Bool {
  0 <= size <= whole.size and any list in lists { list == whole[..size] }
}
