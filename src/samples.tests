// Short ways to write the tests' examples.
import ./order { Answer, Order }
import ./questions { Pair }
import ./report
import ./survey { Survey }

// With these, the keys 1, 2, 1 give Search > Billing, Dark mode > Export and Search > Dark mode.
pub const four_projects: List<Text> = ["Search", "Billing", "Export", "Dark mode"]

pub fn order_of(count: Int, answers: [Answer]) -> Order {
  var order = Order.new()
  for _ in 0..count { order.add_project() }
  for answer in answers { order.record(answer) }
  order
}

pub fn survey_of(names: [Str], answers: [Answer]) -> Survey {
  var work = Survey.new()
  for name in names { work.add_project(name) }
  for answer in answers { work.record(answer) }
  work
}

pub fn question_of(work: Survey) -> Pair? { work.question(work.standings()) }

pub fn document_of(work: Survey) -> Text { report.document(work, work.standings()) }

pub fn over(first: Size, second: Size) -> Answer { Answer { first, second } }

pub fn tie(first: Size, second: Size) -> Answer { Answer { first, second, is_tie: true } }

// The answer of someone who has these scores in mind.
pub fn answer_by(scores: [Int], a: Size, b: Size) -> Answer {
  if scores[a] == scores[b] { return tie(a, b) }
  if scores[a] > scores[b] { over(a, b) } else { over(b, a) }
}
