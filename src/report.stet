// The words for places, answers and progress.
part proofs/report

import ./order { Answer, Order, follows, remains }
import ./questions { Top }
import ./ranking { Standing, is_ranking }
import ./survey { Survey }

// A settled place is "3", or "3=" if it's shared. One that's unsettled is "3-7?".
pub fn place_label(standing: Standing) -> Text {
  claim result.ends_with("?") == (standing.best != standing.worst)
  claim result.ends_with("=") == (standing.best == standing.worst and standing.is_tied)

  if not standing.is_settled() { return "{standing.best}-{standing.worst}?" }
  if standing.is_tied { "{standing.best}=" } else { "{standing.best}" }
}

// Returns each standing's label, padded so that the names after them line up.
pub fn place_column(standings: [Standing]) -> List<Text> {
  lined_up(standings.map(standing => place_label(standing)))
}

// The same for every project, in the order added.
pub fn place_by_project(work: Survey, standings: [Standing]) -> List<Text> {
  var labels = List.filled(work.known.count(), Text("set aside"))
  for standing in standings { labels[standing.project] = place_label(standing) }
  lined_up(labels)
}

fn lined_up(labels: [Text]) -> List<Text> {
  width = labels.map(label => label.size).max() else return []
  labels.map(label => label.pad_end(width))
}

pub fn answer_text(work: Survey, answer: Answer) -> Text {
  sign = if answer.is_tie { "=" } else { ">" }
  "{work.name(answer.first)} {sign} {work.name(answer.second)}"
}

// How many of the top places are settled. A tie that runs past the last of them counts only so far.
pub fn settled_count(standings: [Standing], top: Top) -> Int {
  standings.first_items(top).count(standing => standing.is_settled())
}

// The count takes in no place below the top, and it's full exactly when the questions stop.
pub proof fn settled_count_is_honest(known: Order, top: Top) {
  spec standings = ranking.rank(known)
  claim settled_count(standings, top)
    <= standings.count(standing => standing.is_settled() and standing.best <= top)
  claim (settled_count(standings, top) == min(top, known.remaining().size))
    == questions.is_top_settled(known, top)

  counts_only_the_top(known, standings, top)
  settled_rows_settle_the_top(known, standings, top)
}

pub fn progress(work: Survey, standings: [Standing]) -> Text {
  wanted = min(work.top, standings.size)
  settled = settled_count(standings, work.top)
  project_count = standings.size.with_noun("project", "projects")
  answer_count = work.known.answers.size.with_noun("answer", "answers")
  "{project_count}, {answer_count}, {settled} of the top {wanted} settled"
}

// The whole ranking as a text file, with a line for each project.
pub fn document(work: Survey, standings: [Standing]) -> Text {
  proved require standings == work.standings()

  places = place_column(standings)
  var rows = ""
  for row, standing in standings { rows.add("{places[row]}  {work.name(standing.project)}\n") }

  var legend = ""
  if standings.any(standing => not standing.is_settled()) {
    legend.add("? marks an unsettled place, which could be anywhere in the range shown.\n")
  }

  if standings.any(standing => standing.is_settled() and standing.is_tied) {
    legend.add("= marks a tie.\n")
  }

  aside = work.names_aside().map(name => "  {name}\n").join("")
  sections = [rows, legend, if aside.is_empty() { "" } else { "Set aside:\n{aside}" }]
  "{progress(work, standings)}\n\n{sections.filter(section => not section.is_empty()).join("\n")}"
}
