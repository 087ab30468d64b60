// The main screen: its question, its top and its ranking. The other tests are in screens/.
import ./keyboard { down, escape, left, page_down, page_up, plain_escape, right, up }
import ./reader { ranking_rows, squeeze_spaces }
import ./samples
import ./screens/sessions {
  answers, app_with, app_with_four, draw, long_app, press, press_in, render,
}

test "each key gives the answer that it's shown beside" {
  (key, expected) = each(
    (left, "Search > Billing"),
    ("1", "Search > Billing"),
    (right, "Billing > Search"),
    ("2", "Billing > Search"),
    ("=", "Search = Billing"),
    ("e", "Search = Billing"),
  )
  var state = app_with(["Search", "Billing"])
  cards = press(edit state, "").lines().map(line => squeeze_spaces(line))
  expect cards.has("│ Search │ │ Billing │")
  expect cards.any(line => line.cut_text("← or 1").1?.contains("→ or 2") == true)
  expect press(edit state, key).contains(expected) and answers(state) == [expected]
}

test "postponed pairs come back in turn when nothing else is left" {
  var state = app_with(["A", "B", "C"])
  expect not press(edit state, "pp").contains("Only postponed pairs")
  expect press(edit state, " ").contains("Only postponed pairs")
  queue = state.work.postponed
  expect queue.size == 3 and answers(state).is_empty()
  for pair in queue + queue {
    expect samples.question_of(state.work) == pair
    _ = press(edit state, "p")
  }
}

test "the last question can't be got rid of by postponing it" {
  var state = app_with(["A", "B"])
  expect press(edit state, "p").contains("No other question can help")
  expect press(edit state, "1").contains("Every place is settled.")
  expect state.work.postponed.is_empty()
}

test "the questions stop at the top places, and + asks for another" {
  var state = app_with(["A", "B", "C", "D"])
  expect press(edit state, "-----121222").contains("The top 1 is settled.")
  expect answers(state).size == 3
  expect press(edit state, "+").contains("Which matters more?")
  expect press(edit state, "+++++").contains("of the top 4") and state.work.top == 4
}

test "+ and - go by the remaining projects" {
  var state = app_with_four()
  expect press(edit state, "l\r{escape}-").contains("of the top 2")
  expect press(edit state, "+++").contains("of the top 3") and state.work.top == 3
  expect press(edit state, "11111").contains("Every place is settled.")
}

test "the ranking marks unsettled places and ties" {
  var state = app_with(["A", "B", "C", "D"])
  screen = press(edit state, "121")
  expect answers(state) == ["A > B", "D > C", "A > D"]
  expect ranking_rows(screen) == ["1 A", "2-3? D", "2-4? B", "3-4? C"]
  expect screen.contains("4 projects, 3 answers, 1 of the top 4 settled")

  finished = press(edit state, "=")
  expect ranking_rows(finished) == ["1 A", "2= B", "2= D", "4 C"]
  expect finished.contains("Every place is settled.")
}

test "only a settled place is green, and only a project that's out of the top is dim" {
  var state = app_with(["A", "B", "C", "D"]), session = ui.Session.new((80, 24))
  _ = press_in(edit session, edit state, "121--")
  runs = draw(edit session, edit state).runs().join([])
  (label, expected) = each(
    ("1", settled_style),
    ("2-4?", unsettled_style),
    ("3-4?", Style { ..unsettled_style, dim: true }),
  )
  expect runs.filter(run => run.text.trim() == label).map(run => run.style) == [expected]
  expect settled_style.color == :green and unsettled_style.color == :yellow
}

test "scrolling shows every line of the saved ranking, in order" {
  var state = long_app(), session = ui.Session.new((80, 24))
  lines = samples.document_of(state.work).lines()[2..62].map(line => squeeze_spaces(line))

  // The keys also have to work once a dialog has given the focus back.
  first_page = ranking_rows(
    press_in(
      edit session,
      edit state,
      each("", "a{plain_escape}", "w{plain_escape}", "l{plain_escape}"),
    )
  )
  expect first_page.size >= 5 and first_page == lines[..first_page.size]

  (forward, back) = each((down, up), (page_down, page_up))
  var seen = copy first_page
  for _ in lines {
    for row in ranking_rows(press_in(edit session, edit state, forward)) { seen.push_unique(row) }
  }

  expect seen == lines
  expect ranking_rows(press_in(edit session, edit state, back.repeat(60))) == first_page
  expect state.work == long_app().work
}

test "no keys or clicks break the screen, whatever its size" (
  choices: List<u8>,
  columns: u8,
  rows: u8,
) {
  var state = app_with(["A", "B", "日本語", "a long name ".repeat(20)])
  var session = ui.Session.new((Int(columns), Int(rows) % 50))
  _ = render(edit session, edit state)
  for choice in choices.first_items(40) {
    events = session.active_events()
    session.send_event(events[choice % events.size])
    _ = render(edit session, edit state)
  }
}
