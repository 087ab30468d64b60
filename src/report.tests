import random
import ./model { Step }
import ./reader { Line }
import ./samples { document_of, over, survey_of, tie }

test "the saved ranking marks ties and unsettled places, and explains the marks" {
  names = ["Export", "Search", "Quotas", "Billing", "Themes"]
  expect document_of(survey_of(names, [tie(1, 3), over(3, 2), over(1, 0), over(0, 4)])) == """
    5 projects, 4 answers, 2 of the top 5 settled

    1=    Search
    1=    Billing
    3-4?  Export
    3-5?  Quotas
    4-5?  Themes

    ? marks an unsettled place, which could be anywhere in the range shown.
    = marks a tie.

    """
}

test "a settled ranking has no marks" {
  expect document_of(survey_of(["A", "B"], [over(1, 0)]))
    == "2 projects, 1 answer, 2 of the top 2 settled\n\n1  B\n2  A\n"
  expect document_of(Survey.new()) == "0 projects, 0 answers, 0 of the top 0 settled\n\n"
}

test "the projects that are set aside come last, in the order added, after one blank line" {
  var work = survey_of(["A", "B", "C"], [tie(0, 1), over(1, 2)])
  work.toggle_aside(2)
  expect document_of(work).ends_with("\n1=  B\n\n= marks a tie.\n\nSet aside:\n  C\n")
  work.toggle_aside(0)
  expect document_of(work)
    == "1 project, 2 answers, 1 of the top 1 settled\n\n1  B\n\nSet aside:\n  A\n  C\n"
  work.toggle_aside(1)
  expect document_of(work)
    == "0 projects, 2 answers, 0 of the top 0 settled\n\nSet aside:\n  A\n  B\n  C\n"
}

fn progress_of(answers: [Answer], top: Top) -> Text {
  var work = survey_of(["A", "B", "C", "D"], answers)
  work.top = top
  progress(work, work.standings())
}

test "a settled place below the top isn't counted" {
  answers = [over(0, 2), over(1, 2), over(2, 3)]
  expect progress_of(answers, 2) == "4 projects, 3 answers, 0 of the top 2 settled"
  expect progress_of(answers, 3) == "4 projects, 3 answers, 1 of the top 3 settled"
}

test "a tie that runs past the top doesn't make up for unsettled places above it" {
  answers = [over(0, 2), over(1, 2), tie(2, 3)]
  expect progress_of(answers, 3) == "4 projects, 3 answers, 1 of the top 3 settled"
}

// Reads ranking.txt back, and checks its heading, legend and ending against its lines and the work.
fn read_document(work: Survey) -> List<Line> {
  text = document_of(work)
  (ranked, ending) = text.cut_text("\n\nSet aside:\n")
  aside = reader.names_aside(work.list.names, work.known.is_aside)
  expect (ending is none) == aside.is_empty()
  expect (ending else "") == aside.map(name => "  {name}\n").join("")

  parts = ranked.split_text("\n\n").map(part => Text(part))
  lines = (parts.get(1) else "").lines().map(line => reader.parse_line(line))
  expect parts[0].starts_with("{lines.size} project")
  expect parts[0].contains(", {work.known.answers.size} answer")
  count = reader.settled_places(lines, work.top)
  expect parts[0].ends_with(", {count} of the top {min(work.top, lines.size)} settled")

  legend = parts[min(2, parts.size)..].join("")
  expect legend.contains("? marks") == lines.any(line => line.is_unsettled)
  expect legend.contains("= marks") == lines.any(line => line.is_tie)
  lines
}

test "the saved ranking keeps every answer, and marks just the places that could differ" (
  steps: List<Step>,
  top: u8,
) {
  known = model.order_after(steps)
  names = ["Search", "2-3? or 1=", "日本語", "Dark mode", "1"]
  var work = survey_of(names[..known.count()], known.answers)
  work.top = Int(top) % 6 + 1
  for project, is_aside in known.is_aside {
    if is_aside { work.toggle_aside(project) }
  }

  lines = read_document(work)
  reader.expect_answers_kept(lines, work.list.names, work.known.is_aside, known.answers)
  possible = model.rankings(known.count(), known.answers)
  reader.expect_true_places(lines, work.list.names, work.known.is_aside, possible)
}

// This is too long for the model. Relations are proved, so they say which places are unsettled.
test "so does a long one, after each change on the way to its top" (seed: u64) {
  var rng = random.new(seed), work = Survey.new()
  scores = List.filled_by(14, _ => rng.below(20))
  for project in 0..scores.size { work.add_project("Project {project}") }
  work.top = rng.below(scores.size) + 1

  while samples.question_of(work) is some(pair) {
    work.record(samples.answer_by(scores, pair.left, pair.right))
    if rng.below(8) == 0 { work.withdraw(rng.below(work.known.answers.size)) }
    if rng.below(8) == 0 { work.toggle_aside(rng.below(scores.size)) }

    lines = read_document(work)
    reader.expect_answers_kept(lines, work.list.names, work.known.is_aside, work.known.answers)
    for project, name in work.list.names {
      if work.known.is_aside[project] { continue }
      line = lines[reader.row_of(lines, name)]
      relations = work.known.remaining().map(other => work.known.relation(project, other))
      expect line.best <= model.place(scores, work.known.is_aside, project) <= line.worst
      expect line.is_unsettled == relations.has(:open)
        and line.is_unsettled == (line.best < line.worst)
    }
  }
}
