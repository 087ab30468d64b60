// All of the user's work: the projects, the answers, and how many places she wants settled.
import ./order { Answer, Order, follows }
import ./projects { Projects }
import ./questions { Pair, Top }
import ./ranking { Standing }

pub type Choice = left | right | equal

// Why an answer can't be reversed.
pub type Irreversible = tie | implied

pub type Survey {
  pub readonly list: Projects = Projects.new(),
  pub readonly known: Order = Order.new(),
  // The pair that has waited longest is first.
  pub readonly postponed: List<Pair> = [],
  pub top: Top = 10,
}
  claim @known.count() == @list.names.size
  claim every pair in @postponed { pair.right < @known.count() }
  // A postponement lasts only until the pair's order is known.
  claim every pair in @postponed { is_open(@known, pair) }

spec fn is_open(known: Order, pair: Pair) -> Bool {
  not follows(known.answers, pair.left, pair.right)
    and not follows(known.answers, pair.right, pair.left)
}

// An answer ends a postponement only by deciding that pair, and the others keep their turns.
pub spec fn still_open(known: Order, pairs: [Pair]) -> [Pair] {
  pairs.filter(pair => is_open(known, pair))
}

pub fn Survey.new() -> Survey { Survey {} }

pub fn Survey.name(self, project: Size) -> Str { @list.names[project] }

// In the order added.
pub fn Survey.names_aside(self) -> List<Text> {
  var names = List<Text>()
  for project, name in @list.names {
    if @known.is_aside[project] { names.push(name) }
  }

  names
}

pub fn Survey.add_project(edit self, name: Str) {
  claim @known.answers == old @known.answers
  claim @postponed == old @postponed and @top == old @top
  claim (old @list.names).is_prefix_of(@list.names)
  claim (old @known.is_aside).is_prefix_of(@known.is_aside)
  claim if succeeds {
    @list.names == old @list.names + [projects.tidy(name)]
  } else {
    @list.names == old @list.names
  }

  @list.add(name, @known.is_aside)
  @known.add_project()
}

// Whether the only change is that this project has the typed name.
pub spec fn is_renaming(before: Survey, project: Int, typed: Str, after: Survey) -> Bool {
  identical(after, Survey { ..before, list: after.list })
    and every other in 0..before.list.names.size {
      after.list.names[other]
        == if other == project { projects.tidy(typed) } else { before.list.names[other] }
    }
}

pub fn Survey.rename(edit self, project: Size, name: Str) {
  require project < @known.count()

  claim if succeeds {
    is_renaming(old self, project, name, self)
  } else {
    identical(self, old self)
  }

  @list.rename(project, name, @known.is_aside)
}

pub fn Survey.restore_project(edit self, name: Str) {
  @list.restore(name)
  @known.add_project()
}

// Whether the only change is that this project has been set aside, or brought back.
pub spec fn is_toggle(before: Survey, project: Int, after: Survey) -> Bool {
  identical(after, Survey { ..before, known: after.known })
    and after.known.answers == before.known.answers
    and after.known.count() == before.known.count()
    and every other in 0..before.known.count() {
      (after.known.is_aside[other] != before.known.is_aside[other]) == (other == project)
    }
}

pub fn Survey.toggle_aside(edit self, project: Size) {
  require project < @known.count()

  claim is_toggle(old self, project, self)

  // Nothing is learned or forgotten about any pair.
  claim every a in 0..@known.count() {
    every b in 0..@known.count() { @known.relation(a, b) == (old @known).relation(a, b) }
  }

  @known.toggle_aside(project)
}

pub fn Survey.standings(self) -> List<Standing> { ranking.rank(@known) }

pub fn Survey.question(self, standings: [Standing]) -> Pair? {
  proved require standings == @standings()

  claim if result is some(pair) {
    questions.is_worth_asking(@known, @top, pair.left, pair.right)
  }

  claim if result is some(pair) {
    not @known.is_aside[pair.left] and not @known.is_aside[pair.right]
  }

  claim (result is none) == questions.is_top_settled(@known, @top)
  claim if result is some(pair) and @postponed.has(pair) {
    questions.are_all_postponed(@known, @top, @postponed)
      and questions.longest_waiting(@known, @top, @postponed) == pair
  }

  claim if result is some(pair) { questions.puts_others_first(@known, @top, @postponed, pair) }

  questions.next_pair(@known, standings, @top, @postponed)
}

// Whether `given` is about this pair, and says what the user chose.
pub spec fn expresses(given: Answer, pair: Pair, choice: Choice) -> Bool {
  given.is_tie == (choice is :equal)
    and if choice is :right {
      given.first == pair.right and given.second == pair.left
    } else {
      given.first == pair.left and given.second == pair.right
    }
}

// Answers the current question, and returns the answer. Returns none if there's no question.
pub fn Survey.answer(edit self, choice: Choice) -> Answer? {
  spec question = (old self).question((old self).standings())
  claim (result is none) == (question is none)
  claim if question is some(asked) and result is some(given) { expresses(given, asked, choice) }

  // Whatever an answer's fields mean, the chosen project ends up above the other.
  claim if question is some(asked) {
    @known.relation(asked.left, asked.right) == match choice {
      :left => :above
      :right => :below
      :equal => :equal
    }
  }

  claim if result is some(given) {
    @known.answers == old @known.answers + [given]
      and @postponed == still_open(@known, old @postponed)
  } else {
    identical(self, old self)
  }

  claim identical(@list, old @list) and @top == old @top and @known.is_aside == old @known.is_aside

  pair = try @question(@standings())
  given = match choice {
    :left => Answer { first: pair.left, second: pair.right }
    :right => Answer { first: pair.right, second: pair.left }
    :equal => Answer { first: pair.left, second: pair.right, is_tie: true }
  }

  @record(given)
  given
}

pub fn Survey.record(edit self, given: Answer) {
  require given.first < @known.count(), given.second < @known.count()
  require @known.relation(given.first, given.second) is :open

  claim @known.answers == old @known.answers + [given]
  claim @postponed == still_open(@known, old @postponed)
  claim identical(@list, old @list) and @top == old @top and @known.is_aside == old @known.is_aside

  @known.record(given)
  @postponed.retain(waiting => @known.relation(waiting.left, waiting.right) is :open)
}

// Sends the pair to the back of the queue.
pub fn Survey.postpone(edit self, pair: Pair) {
  require pair.right < @known.count(), @known.relation(pair.left, pair.right) is :open

  claim @postponed == (old @postponed).filter(waiting => waiting != pair) + [pair]
  claim identical(self, Survey { ..old self, postponed: @postponed })

  @postponed.retain(waiting => waiting != pair)
  @postponed.push(pair)
}

pub fn Survey.withdraw(edit self, index: Size) {
  require index < @known.answers.size

  claim @known.answers == (old @known.answers).without(index)
    and @known.is_aside == old @known.is_aside
  claim identical(self, Survey { ..old self, known: @known })

  @known.withdraw(index)
}

// Whether the answer at `index` has a winner, whom the other answers alone don't put above its
// loser.
pub spec fn can_reverse(answers: [Answer], index: Int) -> Bool {
  answers.get(index) is some(given)
    and not given.is_tie
    and not follows(answers.without(index), given.first, given.second)
}

// Whether the only changes are that the answer at `index` is now the newest and the other way
// round, and that the pairs which this decides are no longer postponed.
pub spec fn is_reversal(before: Survey, index: Int, after: Survey) -> Bool {
  before.known.answers.get(index) is some(given)
    and after.known.answers
      == before.known.answers.without(index) + [Answer { first: given.second, second: given.first }]
    and after.known.is_aside == before.known.is_aside
    and identical(after.list, before.list)
    and after.postponed == still_open(after.known, before.postponed)
    and after.top == before.top
}

// Replaces the answer with its opposite, which becomes the newest, and returns that.
pub fn Survey.reverse(edit self, index: Size) -> Answer {
  require index < @known.answers.size

  claim succeeds == can_reverse(old @known.answers, index)
  claim if succeeds { is_reversal(old self, index, self) } else { identical(self, old self) }

  // Whatever an answer's fields mean, the project that was below ends up above.
  claim if succeeds {
    (old @known).relation(result.first, result.second) is :below
      and @known.relation(result.first, result.second) is :above
      and @known.answers.last() == result
  } by {
    order.answers_follow(old @known.answers)
  }

  given = @known.answers[index]
  if given.is_tie { fail Irreversible.tie }

  // Later answers may imply this one, and its opposite would then contradict them.
  var changed = copy self
  changed.withdraw(index)
  if changed.known.relation(given.first, given.second) is not :open { fail Irreversible.implied }

  opposite = Answer { first: given.second, second: given.first }
  changed.record(opposite)
  self = changed
  opposite
}
