part of ranking

pub proof fn places_descend(known: Order, a: Int, b: Int) {
  require remains(known, a), follows(known.answers, a, b)

  claim beaten_by(known, a) <= beaten_by(known, b)
  claim threatened_by(known, a) <= threatened_by(known, b)
  claim if not follows(known.answers, b, a) {
    beaten_by(known, a) < beaten_by(known, b) and threatened_by(known, a) < threatened_by(known, b)
  }

  meaning.count_grows(
    known.count(),
    other => remains(known, other) and not follows(known.answers, a, other),
    other => remains(known, other) and not follows(known.answers, b, other),
    a,
  )
  meaning.count_grows(
    known.count(),
    other => remains(known, other)
      and follows(known.answers, other, a)
      and not follows(known.answers, a, other),
    other => remains(known, other)
      and follows(known.answers, other, b)
      and not follows(known.answers, b, other),
    a,
  )
}

proof fn standings_agree(known: Order, a: Standing, b: Standing) {
  about is_right(known, a), is_right(known, b)

  require is_right(known, a), is_right(known, b)

  claim if known.relation(a.project, b.project) is :above { a.best < b.best and a.worst < b.worst }

  if follows(known.answers, a.project, b.project) { places_descend(known, a.project, b.project) }
}

proof fn higher_scores_are_bounded(known: Order, scores: [Int], project: Int, end: Int) {
  require meaning.fits(scores, known.answers), 0 <= project < scores.size, 0 <= end <= scores.size
  decreases end

  claim range_list(0, end).count(other => {
    remains(known, other)
      and follows(known.answers, other, project)
      and not follows(known.answers, project, other)
  }) <= range_list(0, end).count(other => remains(known, other) and scores[other] > scores[project])

  claim range_list(0, end).count(other => remains(known, other) and scores[other] > scores[project])
    <= range_list(0, end)
      .count(other => remains(known, other) and not follows(known.answers, project, other))

  if end > 0 {
    higher_scores_are_bounded(known, scores, project, end - 1)
    meaning.chains_descend(known.answers, scores, end - 1, project)
    meaning.chains_descend(known.answers, scores, project, end - 1)
  }
}

proof fn favorite_has_best_place(known: Order, favorite: Int) {
  require 0 <= favorite < known.count()

  claim meaning.place(known, meaning.favoring(known, favorite), favorite)
    == 1 + beaten_by(known, favorite)

  scores = meaning.favoring(known, favorite)
  prove every other in 0..known.count() {
    (scores[other] > scores[favorite])
      == (follows(known.answers, other, favorite) and not follows(known.answers, favorite, other))
  }
}

proof fn slighted_has_worst_place(known: Order, slighted: Int) {
  require 0 <= slighted < known.count()

  claim meaning.place(known, meaning.slighting(known, slighted), slighted)
    == 1 + threatened_by(known, slighted)

  scores = meaning.slighting(known, slighted)
  prove every other in 0..known.count() {
    (scores[other] > scores[slighted]) == not follows(known.answers, slighted, other)
  }
}
