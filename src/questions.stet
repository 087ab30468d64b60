// Chooses the next pair to ask about. A contender is a project that could still take a top place.
part proofs/questions

import ./meaning
import ./order { Order }
import ./ranking { Standing, beaten_by }

// How many of the top places are to be settled.
pub type Top = Int where 1 <= it

// A pair has one spelling, so it can be looked up and is always shown the same way round.
pub data Pair { left: Size, right: Size } where left < right

pub fn Pair.new(a: Size, b: Size) -> Pair {
  require a != b

  Pair { left: min(a, b), right: max(a, b) }
}

pub spec fn is_worth_asking(known: Order, top: Int, a: Int, b: Int) -> Bool {
  0 <= a < known.count()
    and 0 <= b < known.count()
    and known.relation(a, b) is :open
    and beaten_by(known, a) < top
    and beaten_by(known, b) < top
}

// The order of every contender against every other project is known.
pub spec fn is_top_settled(known: Order, top: Int) -> Bool {
  every a in 0..known.count() {
    every b in 0..known.count() {
      beaten_by(known, a) >= top or known.relation(a, b) is not :open
    }
  }
}

pub fn next_pair(known: Order, top: Top) -> Pair? {
  claim if result is some(pair) { is_worth_asking(known, top, pair.left, pair.right) }
  claim (result is none) == is_top_settled(known, top)

  // The least beaten go first, and of those the ones that have won least. That makes a balanced
  // knockout, after which each further place takes a playoff among those who lost to the winners.
  var contenders = ranking.rank(known).filter(standing => standing.best <= top)
  contenders.sort_by(standing => (standing.best, -standing.worst))
  for challenger in contenders {
    opponents =
      contenders.filter(other => { known.relation(challenger.project, other.project) is :open })

    if choose_opponent(challenger, opponents) is some(opponent) {
      return Pair(challenger.project, opponent.project)
    }
  }

  proof enough_to_ask_contenders(known, top)
  none
}

// Projects whose ranges are this narrow form a ladder. The number was chosen by trial.
const max_rung_spread = 4

// A newcomer that meets a ladder starts at the rung nearest to the middle of its own range, as in a
// binary search. Otherwise the knockout goes on, with the first opponent.
fn choose_opponent(challenger: Standing, opponents: [Standing]) -> Standing? {
  claim (result is none) == opponents.is_empty()
  claim if result is some(chosen) { opponents.has(chosen) }

  widest = min(max_rung_spread, spread(challenger) / 2)
  ladder = opponents.filter(opponent => spread(opponent) <= widest)
  ladder.min_by(rung => (rung.middle_doubled() - challenger.middle_doubled()).abs())
    else opponents.first()
}

fn spread(standing: Standing) -> Int { standing.worst - standing.best }
