part of order

pub proof fn follows_is_reflexive(answers: [Answer], a: Int) {
  about follows(answers, a, a)
  claim follows(answers, a, a)
}

pub proof fn follows_is_transitive(answers: [Answer], a: Int, b: Int, c: Int) {
  about follows(answers, a, b), follows(answers, b, c)
  claim if follows(answers, a, b) and follows(answers, b, c) { follows(answers, a, c) }
}

// Every answer is among its own conclusions.
pub proof fn answers_follow(answers: [Answer]) {
  claim every answer in answers {
    follows(answers, answer.first, answer.second)
      and (not answer.is_tie or follows(answers, answer.second, answer.first))
  }
}

proof fn stranger_is_unrelated(answers: [Answer], stranger: Int) {
  require names_only(answers, stranger)
  claim every other in 0..stranger {
    not follows(answers, stranger, other) and not follows(answers, other, stranger)
  }
}

proof fn open_answer_is_consistent(answers: [Answer], answer: Answer) {
  require is_consistent(answers)
  require not follows(answers, answer.first, answer.second)
  require not follows(answers, answer.second, answer.first)
  claim is_consistent(answers + [answer])

  answers_follow(answers)
}

proof fn fewer_answers_conclude_less(fewer: [Answer], all: [Answer], a: Int, b: Int) {
  require every answer in fewer { all.has(answer) }
  claim if follows(fewer, a, b) { follows(all, a, b) }

  answers_follow(all)
  if fewer.last() is some(last) {
    earlier = fewer[..fewer.size - 1]
    fewer_answers_conclude_less(earlier, all, a, b)
    fewer_answers_conclude_less(earlier, all, a, last.first)
    fewer_answers_conclude_less(earlier, all, last.second, b)
    fewer_answers_conclude_less(earlier, all, a, last.second)
    fewer_answers_conclude_less(earlier, all, last.first, b)
  }
}

proof fn withdrawal_is_consistent(answers: [Answer], index: Int) {
  require is_consistent(answers), 0 <= index < answers.size
  claim is_consistent(answers.without(index))

  rest = answers.without(index)
  prove every answer in rest {
    answer.is_tie or not follows(rest, answer.second, answer.first)
  } by {
    fewer_answers_conclude_less(rest, answers, answer.second, answer.first)
  }
}
