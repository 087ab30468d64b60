// A Session runs the view with no terminal.
import ./keyboard { ctrl_r, down, escape, left, page_down, page_up, plain_escape, right, up }
import ./model
import ./order { Answer }
import ./reader { ranking_rows, squeeze_spaces }
import ./samples { over, tie }
import ./screens/sessions {
  answers, app_with, app_with_four, draw, long_app, press, press_in, render,
}
import ./survey { Choice }

test "each key gives the answer that it's shown beside" {
  (key, expected) = each(
    (left, "Search > Billing"),
    ("1", "Search > Billing"),
    (right, "Billing > Search"),
    ("2", "Billing > Search"),
    ("=", "Search = Billing"),
    ("e", "Search = Billing"),
  )
  var state = app_with(["Search", "Billing"])
  cards = press(edit state, "").lines().map(line => squeeze_spaces(line))
  expect cards.has("│ Search │ │ Billing │")
  expect cards.any(line => line.cut_text("← or 1").1?.contains("→ or 2") == true)
  expect press(edit state, key).contains(expected) and answers(state) == [expected]
}

test "the ranking marks unsettled places and ties" {
  var state = app_with(["A", "B", "C", "D"])
  screen = press(edit state, "121")
  expect answers(state) == ["A > B", "D > C", "A > D"]
  expect ranking_rows(screen) == ["1 A", "2-3? D", "2-4? B", "3-4? C"]
  expect screen.contains("4 projects, 3 answers, 1 of the top 4 settled")

  finished = press(edit state, "=")
  expect ranking_rows(finished) == ["1 A", "2= B", "2= D", "4 C"]
  expect finished.contains("Every place is settled.")
}

test "the questions stop at the top places, and + asks for another" {
  var state = app_with(["A", "B", "C", "D"])
  expect press(edit state, "-----121222").contains("The top 1 is settled.")
  expect answers(state).size == 3
  expect press(edit state, "+").contains("Which matters more?")
  expect press(edit state, "+++++").contains("of the top 4") and state.work.top == 4
}

test "postponed pairs come back in turn when nothing else is left" {
  var state = app_with(["A", "B", "C"])
  expect not press(edit state, "pp").contains("Only postponed pairs")
  expect press(edit state, " ").contains("Only postponed pairs")
  queue = state.work.postponed
  expect queue.size == 3 and answers(state).is_empty()
  for pair in queue + queue {
    expect state.work.question() == pair
    _ = press(edit state, "p")
  }
}

test "the last question can't be got rid of by postponing it" {
  var state = app_with(["A", "B"])
  expect press(edit state, "p").contains("No other question can help")
  expect press(edit state, "1").contains("Every place is settled.")
  expect state.work.postponed.is_empty()
}

test "scrolling shows every line of the saved ranking, in order" {
  var state = long_app(), session = ui.Session.new((80, 24))
  lines = report.document(state.work).lines()[2..62].map(line => squeeze_spaces(line))

  // The keys also have to work once a dialog has given the focus back.
  first_page = ranking_rows(
    press_in(
      edit session,
      edit state,
      each("", "a{plain_escape}", "w{plain_escape}", "l{plain_escape}"),
    )
  )
  expect first_page.size >= 5 and first_page == lines[..first_page.size]

  (forward, back) = each((down, up), (page_down, page_up))
  var seen = copy first_page
  for _ in lines {
    for row in ranking_rows(press_in(edit session, edit state, forward)) { seen.push_unique(row) }
  }

  expect seen == lines
  expect ranking_rows(press_in(edit session, edit state, back.repeat(60))) == first_page
  expect state.work == long_app().work
}

test "only a settled place is green, and only a project that's out of the top is dim" {
  var state = app_with(["A", "B", "C", "D"]), session = ui.Session.new((80, 24))
  _ = press_in(edit session, edit state, "121--")
  runs = draw(edit session, edit state).runs().join([])
  (label, expected) = each(
    ("1", settled_style),
    ("2-4?", unsettled_style),
    ("3-4?", Style { ..unsettled_style, dim: true }),
  )
  expect runs.filter(run => run.text.trim() == label).map(run => run.style) == [expected]
  expect settled_style.color == :green and unsettled_style.color == :yellow
}

test "no keys or clicks break the screen, whatever its size" (
  choices: List<u8>,
  columns: u8,
  rows: u8,
) {
  var state = app_with(["A", "B", "日本語", "a long name ".repeat(20)])
  var session = ui.Session.new((Int(columns), Int(rows) % 50))
  _ = render(edit session, edit state)
  for choice in choices.first_items(40) {
    events = session.active_events()
    session.send_event(events[choice % events.size])
    _ = render(edit session, edit state)
  }
}

type Row = Int where 0 <= it < 4

type Action =
  | choose(Choice)
  | postpone
  | undo
  | withdraw(Row)
  | reverse(Row)
  | toggle_aside(Row)
  | add
  | more
  | fewer

type Actions = List<Action> where it.size <= 24

// What a user would expect from her keys, going only by what the screen asked.
data Diary {
  names: List<Text> = ["A", "B", "C"],
  answers: List<Answer> = [],
  postponed: List<Pair> = [],
  is_aside: List<Bool> = [false, false, false],
  top: Int = 2,
}

fn Diary.remaining(self) -> Int { @is_aside.count(is_aside => not is_aside) }

// Returns the projects on the left and right cards.
fn Diary.asked(self, screen: Str) -> Pair? {
  cards = try screen.cut_text("→ or 2").1
  shown = cards.cut_text("Ranking").0.words().filter_map(word => @names.find(word))
  Pair { left: shown[0], right: shown[1] }
}

// Notes the action, and returns its keys.
fn Diary.perform(edit self, action: Action, asked: Pair?) -> Text {
  match action {
    :choose(choice) => {
      if asked is some(pair) {
        @answers.push(match choice {
          :left => over(pair.left, pair.right)
          :right => over(pair.right, pair.left)
          :equal => tie(pair.left, pair.right)
        })
      }

      match choice {
        :left => "1"
        :right => "2"
        :equal => "="
      }
    }
    :postpone => {
      if asked is some(pair) {
        @postponed = @postponed.filter(other => other != pair) + [pair]
      }

      "p"
    }
    :undo => {
      _ = @answers.pop()
      "u"
    }
    :withdraw(row) => {
      if @answers.is_empty() { return "w\r{plain_escape}" }
      @answers.remove(max(@answers.size - 1 - row, 0))
      "w{down.repeat(row)}\r"
    }
    :reverse(row) => {
      keys = "w{down.repeat(row)}{ctrl_r}"
      if @answers.is_empty() { return keys + plain_escape }
      index = max(@answers.size - 1 - row, 0)
      @answers = model.after_reversal(@names.size, @answers, index) else return keys + plain_escape
      keys
    }
    :toggle_aside(row) => {
      project = min(row, @names.size - 1)
      @is_aside[project] = not @is_aside[project]
      "l{down.repeat(row)}\r{plain_escape}"
    }
    :add => {
      name = ["A", "B", "C", "D", "E"].get(@names.size) else return "aA\r{plain_escape}"
      @names.push(name)
      @is_aside.push(false)
      "a{name}\r{plain_escape}"
    }
    :more => {
      if @top < @remaining() { @top += 1 }
      "+"
    }
    :fewer => {
      if @top > 1 and @remaining() > 1 { @top = min(@top, @remaining()) - 1 }
      "-"
    }
  }
}

// A pair is worth asking if its order could go either way, and both could take a top place.
fn Diary.is_worth_asking(self, lines: [reader.Line], possible: [List<Int>], pair: Pair) -> Bool {
  model.relation(possible, pair.left, pair.right) is :open
    and [pair.left, pair.right].all(
      project => lines[reader.row_of(lines, @names[project])].best <= @top
    )
}

test "after any keys, the screen agrees with the model of what the user has said" (
  actions: Actions,
) {
  set_time_limit(120s)
  var diary = Diary {}, state = app_with(["A", "B", "C"]), session = ui.Session.new((80, 24))
  var asked = diary.asked(press_in(edit session, edit state, "-"))
  for action in actions {
    screen = press_in(edit session, edit state, diary.perform(action, asked))
    asked = diary.asked(screen)
    possible = model.rankings(diary.names.size, diary.answers)
    diary.postponed.retain(pair => model.relation(possible, pair.left, pair.right) is :open)
    expect state.work.known.answers == diary.answers and state.work.postponed == diary.postponed

    lines = ranking_rows(screen).map(row => reader.parse_line(row))
    reader.expect_answers_kept(lines, diary.names, diary.is_aside, diary.answers)
    reader.expect_true_places(lines, diary.names, diary.is_aside, possible)
    top = min(diary.top, diary.remaining())
    expect screen.contains(", {reader.settled_places(lines, top)} of the top {top} settled")
    aside_count = diary.is_aside.count(is_aside => is_aside)
    expect screen.contains(" {aside_count} set aside") == (aside_count > 0)

    is_finished = lines.all(line => line.best > diary.top or not line.is_unsettled)
    expect (asked is none) == is_finished
    expect screen.contains("is settled.") == (is_finished and diary.remaining() >= 2)
    expect screen.contains("l to bring some back") == (diary.remaining() < 2)
    if asked is some(pair) {
      expect diary.is_worth_asking(lines, possible, pair)
      expect screen.contains("Only postponed pairs") == diary.postponed.has(pair)
    }
  }
}

test "+ and - go by the remaining projects" {
  var state = app_with_four()
  expect press(edit state, "l\r{escape}-").contains("of the top 2")
  expect press(edit state, "+++").contains("of the top 3") and state.work.top == 3
  expect press(edit state, "11111").contains("Every place is settled.")
}
