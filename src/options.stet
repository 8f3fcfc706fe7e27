// Splits a clause's precedents by what we did in them: hold, or move to another position.
import json { Json }
import ./courses { Course }
import ./drafts { Standing }
import ./moves { kind_of }
import ./playbook { Clause, Position, Ranks }
import ./totals { Case, Tally, tally }

// `move` is "hold", or the kind of move that going to the position would be today.
pub data Option is Json { position: Text, move: Text, totals: Tally }

pub spec fn chose(courses: [Course], position: Str) -> [Case] {
  courses
    .filter(course => course.choice is some(choice) and choice.position == position)
    .map(course => Case { ..course.case, rounds_to_settle: course.choice?.rounds_to_settle else 0 })
}

pub spec fn are_options_of(options: [Option], courses: [Course], clause: Clause) -> Bool {
  options.map(option => option.position)
      == clause.positions
        .filter(position => chose(courses, position.id).size > 0)
        .map(position => position.id)
    and every option in options { option.totals.is_of(chose(courses, option.position), clause) }
}

// In the playbook's order, for the positions that we've chosen.
pub fn options_among(courses: [Course], clause: Clause, today: Standing) -> List<Option> {
  claim are_options_of(result, courses, clause)
  claim result.sum(option => option.totals.deals)
    == courses.count(course => course.choice is some(choice) and clause.lists(choice.position))

  ranks = clause.ranks()
  var options = List<Option>()
  for done, listed in clause.positions {
    invariant options.map(option => option.position)
      == clause.positions[..done].filter(one => chose(courses, one.id).size > 0).map(one => one.id)
    invariant every option in options {
      option.totals.is_of(chose(courses, option.position), clause)
    }

    invariant options.sum(option => option.totals.deals)
      == clause.positions[..done].sum(one => chose(courses, one.id).size)

    position = listed.id
    cases = cases_choosing(courses, position)
    if cases.is_empty() { continue }
    move = move_name(ranks, today, position)
    options.push(Option { position, move, totals: tally(cases, clause) })
  }

  proof choices_add_up(courses, clause.positions)
  options
}

// No choice is counted under two positions, since their ids differ.
proof fn choices_add_up(courses: [Course], positions: [Position]) {
  require positions.all_distinct(position => position.id)
  claim positions.sum(position => chose(courses, position.id).size) == courses.count(
    course => course.choice is some(choice)
      and positions.any(position => position.id == choice.position)
  )
}

fn cases_choosing(courses: [Course], position: Str) -> List<Case> {
  claim result == chose(courses, position)

  courses.filter_map(course => {
    choice = try course.choice
    if choice.position != position { return none }
    Case { ..course.case, rounds_to_settle: choice.rounds_to_settle }
  })
}

fn move_name(ranks: Ranks, today: Standing, position: Str) -> Str {
  if today.ours == position { "hold" } else { kind_of(ranks, today, :ours, position).name }
}
