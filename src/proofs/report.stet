part of report

spec fn projects_above(known: Order, project: Int) -> [Int] {
  claim result.size == ranking.beaten_by(known, project)
  claim every other in 0..known.count() {
    if remains(known, other)
        and follows(known.answers, other, project)
        and not follows(known.answers, project, other) {
      result.has(other)
    }
  }

  range_list(0, known.count()).filter(other => {
    remains(known, other)
      and follows(known.answers, other, project)
      and not follows(known.answers, project, other)
  })
}

// Everything that's above a project is in an earlier row.
proof fn place_is_within_row(known: Order, standings: [Standing], row: Int) {
  require is_ranking(known, standings), 0 <= row < standings.size

  claim standings[row].best <= row + 1

  above = projects_above(known, standings[row].project)
  earlier = standings[..row].map(standing => Int(standing.project))
  prove every other in above { earlier.has(other) } by {
    prove any standing in standings { standing.project == other }
  }

  pigeonhole(above, other => other, earlier)
}

proof fn counts_only_the_top(known: Order, standings: [Standing], top: Int) {
  require is_ranking(known, standings), top >= 1

  spec first = standings[..min(top, standings.size)]
  claim every standing in first { standing.best <= top }
  claim first.count(standing => standing.is_settled())
    <= standings.count(standing => standing.is_settled() and standing.best <= top)

  prove every row in 0..first.size { standings[row].best <= top } by {
    place_is_within_row(known, standings, row)
  }
}

spec fn is_compared_with_all(known: Order, project: Int) -> Bool {
  every other in 0..known.count() {
    known.is_aside[other]
      or follows(known.answers, project, other)
      or follows(known.answers, other, project)
  }
}

// A contender in a later row can't be below all of the top rows, so it ties with one of them.
proof fn contender_is_settled(known: Order, standings: [Standing], top: Int, row: Int) {
  require is_ranking(known, standings), 1 <= top <= row < standings.size
  require every standing in standings[..top] { is_compared_with_all(known, standing.project) }
  require standings[row].best <= top

  claim is_compared_with_all(known, standings[row].project)

  contender = standings[row].project
  leaders = standings[..top].map(standing => Int(standing.project))
  if leaders.find_where(leader => follows(known.answers, contender, leader)) is some(at) {
    prove follows(known.answers, standings[at].project, contender)
  } else {
    // All the leaders would be above it, and that's too many for a contender.
    pigeonhole(leaders, leader => leader, projects_above(known, contender))
  }
}

proof fn settled_rows_settle_the_top(known: Order, standings: [Standing], top: Int) {
  require is_ranking(known, standings), top >= 1

  spec first = standings[..min(top, standings.size)]
  claim (every standing in first { standing.is_settled() }) == questions.is_top_settled(known, top)

  counts_only_the_top(known, standings, top)
  prove every standing in standings {
    standing.is_settled() == is_compared_with_all(known, standing.project)
  }

  if every standing in first { standing.is_settled() } {
    prove every row in 0..standings.size {
      if standings[row].best <= top { is_compared_with_all(known, standings[row].project) }
    } by {
      if row >= top { contender_is_settled(known, standings, top, row) }
    }
  }
}
