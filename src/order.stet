// The answers that stand, every conclusion that follows from them, and which projects are set
// aside.
part proofs/order

// Says that `first` matters more than `second`, or just as much if it's a tie.
pub data Answer { first: Size, second: Size, is_tie: Bool = false }

pub type Relation = above | below | equal | open

pub type Order {
  pub readonly answers: List<Answer>,
  // `at_least[a][b]` says whether project a is known to matter at least as much as project b.
  at_least: List<List<Bool>>,
  // A project that's set aside has no place, but conclusions are still drawn about it and through
  // it.
  pub readonly is_aside: List<Bool>,
}
  claim is_square(@at_least) and @is_aside.size == @at_least.size
  claim names_only(@answers, @at_least.size)
  // The conclusions are exactly those that follow from the answers that stand.
  claim matches(@at_least, @answers)
  claim is_consistent(@answers)

// Whether a chain of answers shows that a matters at least as much as b. Such a chain either
// avoids the last answer or passes through it once.
pub spec fn follows(answers: [Answer], a: Int, b: Int) -> Bool {
  last = answers.last() else return a == b
  earlier = answers[..answers.size - 1]
  follows(earlier, a, b)
    or (follows(earlier, a, last.first) and follows(earlier, last.second, b))
    or (last.is_tie and follows(earlier, a, last.second) and follows(earlier, last.first, b))
}

// No chain leads from the loser of an answer back to its winner.
pub spec fn is_consistent(answers: [Answer]) -> Bool {
  every answer in answers {
    answer.is_tie or not follows(answers, answer.second, answer.first)
  }
}

pub spec fn names_only(answers: [Answer], count: Int) -> Bool {
  every answer in answers { answer.first < count and answer.second < count }
}

spec fn is_square(table: [List<Bool>]) -> Bool {
  every row in table { row.size == table.size }
}

spec fn matches(table: [List<Bool>], answers: [Answer]) -> Bool {
  every a in 0..table.size {
    every b in 0..table[a].size { table[a][b] == follows(answers, a, b) }
  }
}

pub fn Order.new() -> Order {
  claim result.count() == 0 and result.answers.is_empty()

  Order { answers: [], at_least: [], is_aside: [] }
}

pub fn Order.count(self) -> Size { @at_least.size }

// Whether this is a project, and isn't set aside.
pub spec fn remains(known: Order, project: Int) -> Bool {
  0 <= project < known.count() and not known.is_aside[project]
}

// The projects that aren't set aside, in the order added.
pub fn Order.remaining(self) -> List<Size> {
  claim result.size == range_list(0, @count()).count(project => remains(self, project))
  claim result.all_distinct(project => project)
  claim every project in result { remains(self, project) }
  claim every project in 0..@count() { @is_aside[project] or result.has(project) }

  var found = List<Size>()
  for project, is_aside in @is_aside {
    if not is_aside { found.push(project) }
  }

  found
}

// Sets the project aside, or brings it back.
pub fn Order.toggle_aside(edit self, project: Size) {
  require project < @count()

  claim identical(self, Order { ..old self, is_aside: @is_aside })
  claim every other in 0..@count() {
    (@is_aside[other] != (old @is_aside)[other]) == (other == project)
  }

  @is_aside[project] = not @is_aside[project]
}

// Returns where project a stands compared with project b.
pub fn Order.relation(self, a: Size, b: Size) -> Relation {
  require a < @count(), b < @count()

  claim (result is :above | :equal) == follows(@answers, a, b)
  claim (result is :below | :equal) == follows(@answers, b, a)

  match (@at_least[a][b], @at_least[b][a]) {
    (true, true) => :equal
    (true, false) => :above
    (false, true) => :below
    (false, false) => :open
  }
}

pub fn Order.add_project(edit self) {
  claim @count() == old @count() + 1 and @answers == old @answers
  claim @is_aside == old @is_aside + [false]

  added = @count()
  proof stranger_is_unrelated(@answers, added)
  for edit row in @at_least { row.push(false) }
  @at_least.push(List.filled_by(added + 1, other => other == added))
  @is_aside.push(false)
}

// Only an open pair can be answered, which is why answers never conflict.
pub fn Order.record(edit self, answer: Answer) {
  require answer.first < @count(), answer.second < @count()
  require @relation(answer.first, answer.second) is :open

  claim @answers == old @answers + [answer] and @count() == old @count()
  claim @is_aside == old @is_aside

  proof open_answer_is_consistent(@answers, answer)
  conclude(edit @at_least, @answers, answer)
  @answers.push(answer)
}

// A conclusion can have several supports, so this works them all out again from the other answers.
pub fn Order.withdraw(edit self, index: Size) {
  require index < @answers.size

  claim @answers == (old @answers).without(index) and @count() == old @count()
  claim @is_aside == old @is_aside
  claim every a in 0..@count() {
    every b in 0..@count() { not follows(@answers, a, b) or follows(old @answers, a, b) }
  } by {
    fewer_answers_conclude_less(@answers, old @answers, a, b)
  }

  proof withdrawal_is_consistent(@answers, index)
  @answers.remove(index)
  @at_least = conclusions(@at_least.size, @answers)
}

fn conclusions(count: Size, answers: [Answer]) -> List<List<Bool>> {
  proved require names_only(answers, count)

  claim result.size == count and is_square(result) and matches(result, answers)

  var table = List.filled_by(count, a => List.filled_by(count, b => a == b))
  for index, answer in answers { conclude(edit table, answers[..index], answer) }

  table
}

fn conclude(edit table: List<List<Bool>>, earlier: [Answer], answer: Answer) {
  proved require is_square(table), matches(table, earlier)
  proved require answer.first < table.size, answer.second < table.size

  claim table.size == old table.size and is_square(table) and matches(table, earlier + [answer])

  link(edit table, answer.first, answer.second)
  if answer.is_tie { link(edit table, answer.second, answer.first) }
}

// Puts everything from `higher` up at least as high as everything from `lower` down.
fn link(edit table: List<List<Bool>>, higher: Size, lower: Size) {
  proved require is_square(table), higher < table.size, lower < table.size

  claim table.size == old table.size and is_square(table)
  claim every a in 0..table.size {
    every b in 0..table.size {
      table[a][b] == ((old table)[a][b] or ((old table)[a][higher] and (old table)[lower][b]))
    }
  }

  from_lower = copy table[lower]
  for edit row in table {
    if row[higher] { row = List.filled_by(row.size, b => row[b] or from_lower[b]) }
  }
}
