part of totals

// No agreement is counted under two positions, since their ids differ.
proof fn agreements_add_up(cases: [Case], positions: [Position]) {
  require positions.all_distinct(position => position.id)
  claim positions.sum(position => times_agreed(cases, position.id)) == cases.count(
    one => one.outcome is :agreed(id) and positions.any(position => position.id == id)
  )
}
