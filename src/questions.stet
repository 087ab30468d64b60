// Chooses the next pair to ask about. A contender is a project that could still take a top place.
part proofs/questions

import ./order { Order, remains }
import ./ranking { Standing, beaten_by }

// How many of the top places are to be settled.
pub type Top = Int where 1 <= it

// A pair has one spelling, so it can be looked up and is always shown the same way round.
pub data Pair { left: Size, right: Size } where left < right

pub fn Pair.new(a: Size, b: Size) -> Pair {
  require a != b

  Pair { left: min(a, b), right: max(a, b) }
}

pub fn Pair.has(self, project: Int) -> Bool { @left == project or @right == project }

pub spec fn is_worth_asking(known: Order, top: Int, a: Int, b: Int) -> Bool {
  remains(known, a)
    and remains(known, b)
    and known.relation(a, b) is :open
    and beaten_by(known, a) < top
    and beaten_by(known, b) < top
}

// The order of every contender against every other remaining project is known.
pub spec fn is_top_settled(known: Order, top: Int) -> Bool {
  every a in 0..known.count() {
    every b in 0..known.count() {
      known.is_aside[a]
        or known.is_aside[b]
        or beaten_by(known, a) >= top
        or known.relation(a, b) is not :open
    }
  }
}

// `postponed` has the pair that has waited longest first.
pub fn next_pair(known: Order, standings: [Standing], top: Top, postponed: [Pair]) -> Pair? {
  proved require standings == ranking.rank(known)
  require postponed.all(pair => pair.right < known.count())

  claim if result is some(pair) { is_worth_asking(known, top, pair.left, pair.right) }
  claim (result is none) == is_top_settled(known, top)

  // A postponed pair comes back only when no other is worth asking, and in its turn.
  claim if result is some(pair) and postponed.has(pair) {
    are_all_postponed(known, top, postponed) and longest_waiting(known, top, postponed) == pair
  }

  claim if result is some(pair) { puts_others_first(known, top, postponed, pair) }

  waiting = postponed.filter(pair => is_useful(known, top, pair))
  prove every project in 0..known.count() {
    is_delayed(known, top, waiting, project) == is_delayed(known, top, postponed, project)
  }

  if fresh_pair(known, standings, top, waiting) is some(pair) { return pair }
  if waiting.is_empty() {
    proof enough_to_ask_contenders(known, top)
  }

  waiting.first()
}

pub spec fn are_all_postponed(known: Order, top: Int, postponed: [Pair]) -> Bool {
  every a in 0..known.count() {
    every b in 0..known.count() {
      not is_worth_asking(known, top, a, b) or has_pair(postponed, a, b)
    }
  }
}

pub spec fn longest_waiting(known: Order, top: Int, postponed: [Pair]) -> Pair? {
  postponed.filter(pair => is_worth_asking(known, top, pair.left, pair.right)).first()
}

// A project in a postponed pair that still matters may be one that the user can't judge yet.
pub spec fn is_delayed(known: Order, top: Int, postponed: [Pair], project: Int) -> Bool {
  any pair in postponed {
    pair.has(project) and is_worth_asking(known, top, pair.left, pair.right)
  }
}

pub spec fn avoids_delays(known: Order, top: Int, postponed: [Pair], a: Int, b: Int) -> Bool {
  not is_delayed(known, top, postponed, a) and not is_delayed(known, top, postponed, b)
}

// The pair that's asked has a delayed project only if every pair that's worth asking has one.
pub spec fn puts_others_first(known: Order, top: Int, postponed: [Pair], asked: Pair) -> Bool {
  avoids_delays(known, top, postponed, asked.left, asked.right) or every a in 0..known.count() {
    every b in 0..known.count() {
      not is_worth_asking(known, top, a, b) or not avoids_delays(known, top, postponed, a, b)
    }
  }
}

pub spec fn has_pair(pairs: [Pair], a: Int, b: Int) -> Bool {
  any pair in pairs { pair.left == min(a, b) and pair.right == max(a, b) }
}

fn is_useful(known: Order, top: Top, pair: Pair) -> Bool {
  require pair.right < known.count()

  claim result == is_worth_asking(known, top, pair.left, pair.right)

  not known.is_aside[pair.left]
    and not known.is_aside[pair.right]
    and known.relation(pair.left, pair.right) is :open
    and ranking.standing_of(known, pair.left).best <= top
    and ranking.standing_of(known, pair.right).best <= top
}

fn fresh_pair(known: Order, standings: [Standing], top: Top, waiting: [Pair]) -> Pair? {
  proved require ranking.is_ranking(known, standings)
  proved require every pair in waiting { is_worth_asking(known, top, pair.left, pair.right) }

  claim if result is some(pair) { puts_others_first(known, top, waiting, pair) }
  claim if result is some(pair) {
    is_worth_asking(known, top, pair.left, pair.right) and not waiting.has(pair)
  }

  claim if result is none { are_all_postponed(known, top, waiting) }

  contenders = contenders_in_turn(standings, top, waiting)
  undelayed = contenders.filter(standing => not waiting.any(pair => pair.has(standing.project)))
  prove every project in 0..known.count() {
    if remains(known, project)
        and beaten_by(known, project) < top
        and not is_delayed(known, top, waiting, project) {
      any standing in undelayed { standing.project == project }
    }
  }

  pair_among(known, undelayed, waiting) else pair_among(known, contenders, waiting)
}

// Finds an open pair of these contenders that isn't waiting. They challenge in the order given.
fn pair_among(known: Order, contenders: [Standing], waiting: [Pair]) -> Pair? {
  proved require every standing in contenders { standing.project < known.count() }

  claim if result is some(pair) {
    (any standing in contenders { standing.project == pair.left })
      and (any standing in contenders { standing.project == pair.right })
      and known.relation(pair.left, pair.right) is :open
      and not waiting.has(pair)
  }

  claim if result is none {
    every a in contenders {
      every b in contenders {
        known.relation(a.project, b.project) is not :open or has_pair(waiting, a.project, b.project)
      }
    }
  }

  for turn, challenger in contenders {
    // The earlier challengers had nobody left to meet.
    invariant every done in contenders[..turn] {
      every other in contenders {
        known.relation(done.project, other.project) is not :open
          or has_pair(waiting, done.project, other.project)
      }
    }

    opponents = contenders.filter(other => {
      known.relation(challenger.project, other.project) is :open
        and not waiting.has(Pair(challenger.project, other.project))
    })

    if choose_opponent(challenger, opponents) is some(opponent) {
      return Pair(challenger.project, opponent.project)
    }
  }

  none
}

// The least beaten go first, and of those the ones that have won least. That makes a balanced
// knockout, after which each further place takes a playoff among those who lost to the winners.
// A project in a postponed pair goes last.
fn contenders_in_turn(standings: [Standing], top: Top, waiting: [Pair]) -> List<Standing> {
  claim every standing in result { standings.has(standing) and standing.best <= top }
  claim every standing in standings { standing.best > top or result.has(standing) }

  standings.filter(standing => standing.best <= top).sorted_by(standing => {
    delays = waiting.count(pair => pair.has(standing.project))
    (delays, standing.best, -standing.worst)
  })
}

// Projects whose ranges are this narrow form a ladder. The number was chosen by trial.
const max_rung_spread = 4

// A newcomer that meets a ladder starts at the rung nearest to the middle of its own range, as in a
// binary search. Otherwise the knockout goes on, with the first opponent.
fn choose_opponent(challenger: Standing, opponents: [Standing]) -> Standing? {
  claim (result is none) == opponents.is_empty()
  claim if result is some(chosen) { opponents.has(chosen) }

  widest = min(max_rung_spread, challenger.spread() / 2)
  ladder = opponents.filter(opponent => opponent.spread() <= widest)
  ladder.min_by(rung => (rung.middle_doubled() - challenger.middle_doubled()).abs())
    else opponents.first()
}
