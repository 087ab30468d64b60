// All of the user's work: the projects, the answers, and how many places she wants settled.
import ./order { Answer, Order }
import ./projects { Projects }
import ./questions { Pair, Top }

pub type Choice = left | right | equal

pub type Survey {
  pub readonly list: Projects = Projects.new(),
  pub readonly known: Order = Order.new(),
  pub top: Top = 10,
}
  claim @known.count() == @list.names.size

pub fn Survey.new() -> Survey { Survey {} }

pub fn Survey.name(self, project: Size) -> Str { @list.names[project] }

pub fn Survey.add_project(edit self, name: Str) {
  claim @known.answers == old @known.answers

  @list.add(name)
  @known.add_project()
}

pub fn Survey.question(self) -> Pair? {
  claim if result is some(pair) {
    questions.is_worth_asking(@known, @top, pair.left, pair.right)
  }

  claim (result is none) == questions.is_top_settled(@known, @top)

  questions.next_pair(@known, @top)
}

// Answers the current question, and returns the answer. Returns none if there's no question.
pub fn Survey.answer(edit self, choice: Choice) -> Answer? {
  claim (result is none) == ((old self).question() is none)
  claim if result is some(given) {
    @known.answers == old @known.answers + [given]
  } else {
    @known.answers == old @known.answers
  }

  pair = try @question()
  given = match choice {
    :left => Answer { first: pair.left, second: pair.right }
    :right => Answer { first: pair.right, second: pair.left }
    :equal => Answer { first: pair.left, second: pair.right, is_tie: true }
  }

  @known.record(given)
  given
}
