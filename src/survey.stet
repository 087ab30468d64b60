// All of the user's work: the projects, the answers, and how many places she wants settled.
import ./order { Answer, Order }
import ./projects { Projects }
import ./questions { Pair, Top }

pub type Choice = left | right | equal

pub type Survey {
  pub readonly list: Projects = Projects.new(),
  pub readonly known: Order = Order.new(),
  // The pair that has waited longest is first.
  pub readonly postponed: List<Pair> = [],
  pub top: Top = 10,
}
  claim @known.count() == @list.names.size
  claim every pair in @postponed { pair.right < @known.count() }

pub fn Survey.new() -> Survey { Survey {} }

pub fn Survey.name(self, project: Size) -> Str { @list.names[project] }

pub fn Survey.add_project(edit self, name: Str) {
  claim @known.answers == old @known.answers

  @list.add(name)
  @known.add_project()
}

pub fn Survey.question(self) -> Pair? {
  claim if result is some(pair) {
    questions.is_worth_asking(@known, @top, pair.left, pair.right)
  }

  claim (result is none) == questions.is_top_settled(@known, @top)
  claim if result is some(pair) and @postponed.has(pair) {
    questions.are_all_postponed(@known, @top, @postponed)
  }

  questions.next_pair(@known, @top, @postponed)
}

// Answers the current question, and returns the answer. Returns none if there's no question.
pub fn Survey.answer(edit self, choice: Choice) -> Answer? {
  claim (result is none) == ((old self).question() is none)
  claim if result is some(given) {
    @known.answers == old @known.answers + [given]
  } else {
    @known.answers == old @known.answers
  }

  pair = try @question()
  given = match choice {
    :left => Answer { first: pair.left, second: pair.right }
    :right => Answer { first: pair.right, second: pair.left }
    :equal => Answer { first: pair.left, second: pair.right, is_tie: true }
  }

  @record(given)
  given
}

pub fn Survey.record(edit self, given: Answer) {
  require given.first < @known.count(), given.second < @known.count()
  require @known.relation(given.first, given.second) is :open

  claim @known.answers == old @known.answers + [given]

  @known.record(given)
  @postponed.retain(waiting => @known.relation(waiting.left, waiting.right) is :open)
}

// Sends the pair to the back of the queue.
pub fn Survey.postpone(edit self, pair: Pair) {
  require pair.right < @known.count()

  claim @known.answers == old @known.answers and @postponed.last() == pair

  @postponed.retain(waiting => waiting != pair)
  @postponed.push(pair)
}

pub fn Survey.withdraw(edit self, index: Size) {
  require index < @known.answers.size

  claim @known.answers == (old @known.answers).without(index)

  @known.withdraw(index)
}
