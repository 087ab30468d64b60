// A slow model, which lists every ranking that fits the answers and never follows a chain.
import ./order { Answer, Order, Relation }

// The model tries 5^5 rankings for this many projects.
const max_projects = 5

type Project = Int where 0 <= it < max_projects

pub type Step =
  | add
  | prefer(Project, Project)
  | tie(Project, Project)
  | withdraw(u8)
  | toggle_aside(Project)

// Takes the steps that are possible when their turn comes, starting with three projects.
pub fn order_after(steps: [Step]) -> Order {
  var order = Order.new()
  for _ in 0..3 { order.add_project() }
  for step in steps {
    match step {
      :add => if order.count() < max_projects { order.add_project() }
      :prefer(first, second) => record_if_open(edit order, Answer { first, second })
      :tie(first, second) => record_if_open(edit order, Answer { first, second, is_tie: true })
      :withdraw(index) => if index < order.answers.size { order.withdraw(Size(index)) }
      :toggle_aside(project) => if project < order.count() { order.toggle_aside(project) }
    }
  }

  order
}

fn record_if_open(edit order: Order, answer: Answer) {
  if max(answer.first, answer.second) >= order.count() { return }
  if order.relation(answer.first, answer.second) is :open { order.record(answer) }
}

// A ranking is a score for each project, and a higher score matters more.
pub fn rankings(count: Size, answers: [Answer]) -> List<List<Int>> {
  var found = List<List<Int>>()
  for code in 0..count.pow(count) {
    scores = List.filled_by(count, project => code / count.pow(project) % count)
    if answers.all(answer => fits(scores, answer)) { found.push(scores) }
  }

  found
}

// The answers after one is turned round. Returns none if it has no other way round, or if no
// ranking would fit them.
pub fn after_reversal(count: Size, answers: [Answer], index: Size) -> List<Answer>? {
  var changed = copy answers
  given = changed.remove(index)
  changed.push(Answer { first: given.second, second: given.first })
  if given.is_tie or rankings(count, changed).is_empty() { none } else { changed }
}

fn fits(scores: [Int], answer: Answer) -> Bool {
  (first, second) = (scores[answer.first], scores[answer.second])
  if answer.is_tie { first == second } else { first > second }
}

pub fn relation(possible: [List<Int>], a: Size, b: Size) -> Relation {
  if possible.all(scores => scores[a] > scores[b]) { return :above }
  if possible.all(scores => scores[a] < scores[b]) { return :below }
  if possible.all(scores => scores[a] == scores[b]) { :equal } else { :open }
}

// The scores of the projects that aren't set aside.
pub fn remaining(scores: [Int], is_aside: [Bool]) -> List<Int> {
  var kept = List<Int>()
  for project, score in scores {
    if not is_aside[project] { kept.push(score) }
  }

  kept
}

pub fn place(scores: [Int], is_aside: [Bool], project: Size) -> Int {
  1 + remaining(scores, is_aside).count(score => score > scores[project])
}
