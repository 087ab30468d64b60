import ./samples { over, survey_of, tie }

test "the saved ranking marks ties and unsettled places, and explains the marks" {
  names = ["Export", "Search", "Quotas", "Billing", "Themes"]
  expect document(survey_of(names, [tie(1, 3), over(3, 2), over(1, 0), over(0, 4)])) == """
    5 projects, 4 answers, 2 of the top 5 settled

    1=    Search
    1=    Billing
    3-4?  Export
    3-5?  Quotas
    4-5?  Themes

    ? marks an unsettled place, which could be anywhere in the range shown.
    = marks a tie.

    """
}

test "a settled ranking has no marks" {
  expect document(survey_of(["A", "B"], [over(1, 0)]))
    == "2 projects, 1 answer, 2 of the top 2 settled\n\n1  B\n2  A\n"
  expect document(Survey.new()) == "0 projects, 0 answers, 0 of the top 0 settled\n\n"
}

fn progress_of(answers: [Answer], top: Top) -> Text {
  var work = survey_of(["A", "B", "C", "D"], answers)
  work.top = top
  progress(work, ranking.rank(work.known))
}

test "a settled place below the top isn't counted" {
  answers = [over(0, 2), over(1, 2), over(2, 3)]
  expect progress_of(answers, 2) == "4 projects, 3 answers, 0 of the top 2 settled"
  expect progress_of(answers, 3) == "4 projects, 3 answers, 1 of the top 3 settled"
}

test "a tie that runs past the top doesn't make up for unsettled places above it" {
  answers = [over(0, 2), over(1, 2), tie(2, 3)]
  expect progress_of(answers, 3) == "4 projects, 3 answers, 1 of the top 3 settled"
}
