// Where each project stands. A project's place is one more than the number of projects above it, so
// two that tie for third are followed by the fifth. Those that are set aside don't count.
part proofs/ranking

import ./meaning
import ./order { Order, follows, remains }

// Further answers can only put the project at a place from `best` to `worst`.
pub data Standing { project: Size, best: Int, worst: Int, is_tied: Bool }

pub fn Standing.is_settled(self) -> Bool { @best == @worst }

pub fn Standing.spread(self) -> Int { @worst - @best }

pub fn Standing.middle_doubled(self) -> Int { @best + @worst }

// How many remaining projects are known to be above this one.
pub spec fn beaten_by(known: Order, project: Int) -> Int {
  range_list(0, known.count()).count(other => {
    remains(known, other)
      and follows(known.answers, other, project)
      and not follows(known.answers, project, other)
  })
}

// How many remaining projects this one isn't known to match or beat.
pub spec fn threatened_by(known: Order, project: Int) -> Int {
  range_list(0, known.count()).count(other => {
    remains(known, other) and not follows(known.answers, project, other)
  })
}

pub spec fn is_right(known: Order, standing: Standing) -> Bool {
  remains(known, standing.project)
    and standing.best == 1 + beaten_by(known, standing.project)
    and standing.worst == 1 + threatened_by(known, standing.project)
    and standing.is_tied == any other in 0..known.count() {
      remains(known, other)
        and other != standing.project
        and known.relation(other, standing.project) is :equal
    }
}

pub fn standing_of(known: Order, project: Size) -> Standing {
  require project < known.count(), not known.is_aside[project]

  claim result.project == project and is_right(known, result)
  claim result.is_settled() == every other in 0..known.count() {
    known.is_aside[other] or known.relation(project, other) is not :open
  }

  var best = 1, worst = 1, is_tied = false
  for other in 0..known.count() {
    if known.is_aside[other] { continue }
    match known.relation(other, project) {
      :above => (best, worst) = (best + 1, worst + 1)
      :open => worst += 1
      :equal => if other != project { is_tied = true }
      :below => {}
    }
  }

  Standing { project, best, worst, is_tied }
}

// Every remaining project is listed once, with its right places, in order of the middles of their
// ranges. None is listed after one that it's known to be above.
pub spec fn is_ranking(known: Order, standings: [Standing]) -> Bool {
  standings.size == known.remaining().size
    and standings.all_distinct(standing => standing.project)
    and (every project in 0..known.count() {
      known.is_aside[project] or any standing in standings { standing.project == project }
    })
    and (every standing in standings { is_right(known, standing) })
    and (every later in 0..standings.size {
      every earlier in 0..later {
        standings[earlier].best + standings[earlier].worst
          <= standings[later].best + standings[later].worst
      }
    })
    and every later in 0..standings.size {
      every earlier in 0..later {
        known.relation(standings[later].project, standings[earlier].project) is not :above
      }
    }
}

// Lists the remaining projects, the most important first. This is slow for a long list, so the
// question and the document are given its result, and each requires exactly that.
pub fn rank(known: Order) -> List<Standing> {
  claim is_ranking(known, result)

  var standings = known.remaining().map(project => standing_of(known, project))
  standings.sort_by(standing => (standing.middle_doubled(), standing.best))
  standings
}

// Counts only the pairs of remaining projects.
pub fn open_pair_count(known: Order) -> Int {
  // Each open pair widens the ranges of its two projects by one.
  rank(known).sum(standing => standing.spread()) / 2
}

// The standings never contradict an answer that still stands.
pub proof fn answers_are_kept(known: Order, answer: order.Answer) {
  require known.answers.has(answer), remains(known, answer.first), remains(known, answer.second)

  claim {
    (first, second) = (standing_of(known, answer.first), standing_of(known, answer.second))
    if answer.is_tie {
      first.best == second.best and first.worst == second.worst
    } else {
      first.best < second.best and first.worst < second.worst
    }
  }

  order.answers_follow(known.answers)
  places_descend(known, answer.first, answer.second)
}

// Whatever ranking the user has in mind, each project's place in it is within the range shown.
pub proof fn true_place_is_in_range(known: Order, scores: [Int], standing: Standing) {
  require scores.size == known.count(), meaning.fits(scores, known.answers)
  require is_right(known, standing)

  claim standing.best <= meaning.place(known, scores, standing.project) <= standing.worst

  higher_scores_are_bounded(known, scores, standing.project, scores.size)
}

// No range is wider than it has to be, so a place is only marked unsettled if it could still
// differ.
pub proof fn range_ends_are_possible(known: Order, standing: Standing) {
  require is_right(known, standing)

  spec highest = meaning.favoring(known, standing.project)
  spec lowest = meaning.slighting(known, standing.project)
  claim meaning.fits(highest, known.answers) and meaning.fits(lowest, known.answers)
  claim meaning.place(known, highest, standing.project) == standing.best
  claim meaning.place(known, lowest, standing.project) == standing.worst

  meaning.favoring_fits(known, standing.project)
  meaning.slighting_fits(known, standing.project)
  favorite_has_best_place(known, standing.project)
  slighted_has_worst_place(known, standing.project)
}
