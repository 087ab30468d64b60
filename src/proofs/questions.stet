part of questions

// If a contender has an open pair, then so do two contenders.
proof fn enough_to_ask_contenders(known: Order, top: Int) {
  require every a in 0..known.count() {
    every b in 0..known.count() { not is_worth_asking(known, top, a, b) }
  }

  claim is_top_settled(known, top)

  prove every a in 0..known.count() {
    every b in 0..known.count() {
      known.is_aside[a]
        or known.is_aside[b]
        or beaten_by(known, a) >= top
        or known.relation(a, b) is not :open
    }
  } by {
    if remains(known, a) and remains(known, b) { contender_is_compared(known, top, a, b) }
  }
}

// Suppose that a and b are an open pair. By induction, all that's above b has been compared with a,
// and so it's above a too. That makes b a contender.
proof fn contender_is_compared(known: Order, top: Int, a: Int, b: Int) {
  require remains(known, a), remains(known, b)
  require every other in 0..known.count() { not is_worth_asking(known, top, a, other) }
  decreases beaten_by(known, b)

  claim beaten_by(known, a) >= top or known.relation(a, b) is not :open

  if beaten_by(known, a) < top and known.relation(a, b) is :open {
    prove every other in 0..known.count() {
      if remains(known, other) and known.relation(other, b) is :above {
        known.relation(other, a) is :above
      }
    } by {
      contender_is_compared(known, top, a, other)
    }
  }
}
