// Compares the screen with the slow model, after random keys.
import extra/term_ui as ui
import /src/keyboard { ctrl_r, down, plain_escape }
import /src/model
import /src/order { Answer }
import /src/questions { Pair }
import /src/reader { ranking_rows }
import /src/samples { over, tie }
import /src/survey { Choice }
import ./sessions { app_with, press_in }

type Row = Int where 0 <= it < 4

type Action =
  | choose(Choice)
  | postpone
  | undo
  | withdraw(Row)
  | reverse(Row)
  | toggle_aside(Row)
  | add
  | more
  | fewer

type Actions = List<Action> where it.size <= 24

// What a user would expect from her keys, going only by what the screen asked.
data Diary {
  names: List<Text> = ["A", "B", "C"],
  answers: List<Answer> = [],
  postponed: List<Pair> = [],
  is_aside: List<Bool> = [false, false, false],
  top: Int = 2,
}

fn Diary.remaining(self) -> Int { @is_aside.count(is_aside => not is_aside) }

// Returns the projects on the left and right cards.
fn Diary.asked(self, screen: Str) -> Pair? {
  cards = try screen.cut_text("→ or 2").1
  shown = cards.cut_text("Ranking").0.words().filter_map(word => @names.find(word))
  Pair { left: shown[0], right: shown[1] }
}

// Notes the action, and returns its keys.
fn Diary.perform(edit self, action: Action, asked: Pair?) -> Text {
  match action {
    :choose(choice) => {
      if asked is some(pair) {
        @answers.push(match choice {
          :left => over(pair.left, pair.right)
          :right => over(pair.right, pair.left)
          :equal => tie(pair.left, pair.right)
        })
      }

      match choice {
        :left => "1"
        :right => "2"
        :equal => "="
      }
    }
    :postpone => {
      if asked is some(pair) {
        @postponed = @postponed.filter(other => other != pair) + [pair]
      }

      "p"
    }
    :undo => {
      _ = @answers.pop()
      "u"
    }
    :withdraw(row) => {
      if @answers.is_empty() { return "w\r{plain_escape}" }
      @answers.remove(max(@answers.size - 1 - row, 0))
      "w{down.repeat(row)}\r"
    }
    :reverse(row) => {
      keys = "w{down.repeat(row)}{ctrl_r}"
      if @answers.is_empty() { return keys + plain_escape }
      index = max(@answers.size - 1 - row, 0)
      @answers = model.after_reversal(@names.size, @answers, index) else return keys + plain_escape
      keys
    }
    :toggle_aside(row) => {
      project = min(row, @names.size - 1)
      @is_aside[project] = not @is_aside[project]
      "l{down.repeat(row)}\r{plain_escape}"
    }
    :add => {
      name = ["A", "B", "C", "D", "E"].get(@names.size) else return "aA\r{plain_escape}"
      @names.push(name)
      @is_aside.push(false)
      "a{name}\r{plain_escape}"
    }
    :more => {
      if @top < @remaining() { @top += 1 }
      "+"
    }
    :fewer => {
      if @top > 1 and @remaining() > 1 { @top = min(@top, @remaining()) - 1 }
      "-"
    }
  }
}

// A pair is worth asking if its order could go either way, and both could take a top place.
fn Diary.is_worth_asking(self, lines: [reader.Line], possible: [List<Int>], pair: Pair) -> Bool {
  model.relation(possible, pair.left, pair.right) is :open
    and [pair.left, pair.right].all(
      project => lines[reader.row_of(lines, @names[project])].best <= @top
    )
}

test "after any keys, the screen agrees with the model of what the user has said" (
  actions: Actions,
) {
  set_time_limit(120s)
  var diary = Diary {}, state = app_with(["A", "B", "C"]), session = ui.Session.new((80, 24))
  var asked = diary.asked(press_in(edit session, edit state, "-"))
  for action in actions {
    screen = press_in(edit session, edit state, diary.perform(action, asked))
    asked = diary.asked(screen)
    possible = model.rankings(diary.names.size, diary.answers)
    diary.postponed.retain(pair => model.relation(possible, pair.left, pair.right) is :open)
    expect state.work.known.answers == diary.answers and state.work.postponed == diary.postponed

    lines = ranking_rows(screen).map(row => reader.parse_line(row))
    reader.expect_answers_kept(lines, diary.names, diary.is_aside, diary.answers)
    reader.expect_true_places(lines, diary.names, diary.is_aside, possible)
    top = min(diary.top, diary.remaining())
    expect screen.contains(", {reader.settled_places(lines, top)} of the top {top} settled")
    aside_count = diary.is_aside.count(is_aside => is_aside)
    expect screen.contains(" {aside_count} set aside") == (aside_count > 0)

    is_finished = lines.all(line => line.best > diary.top or not line.is_unsettled)
    expect (asked is none) == is_finished
    expect screen.contains("is settled.") == (is_finished and diary.remaining() >= 2)
    expect screen.contains("l to bring some back") == (diary.remaining() < 2)
    if asked is some(pair) {
      expect diary.is_worth_asking(lines, possible, pair)
      expect screen.contains("Only postponed pairs") == diary.postponed.has(pair)
    }
  }
}
