import ./samples
import ./survey { Choice }

type Step =
  | add(Text)
  | answer(Choice)
  | postpone
  | withdraw(u8)
  | reverse(u8)
  | aim_for(Top)
  | toggle_aside(u8)
  | rename(u8, Text)

const example = """
  \{"top": 2, "projects": ["A", "B", "C"],
   "answers": [\{"first": "B", "second": "A", "is_tie": false},
               \{"first": "A", "second": "C", "is_tie": true}],
   "postponed": []}
  """

fn refusal(contents: Str) -> Text {
  _ = decode(contents) catch e { return "{e.reason}" }
  "accepted"
}

test "a survey is the same after it's saved and read back" (steps: List<Step>) {
  var work = Survey.new()
  for name in ["A", "B", `"C" \ é`, "D", "E"] { work.add_project(name) }
  for step in steps {
    match step {
      :add(name) => work.add_project(name) catch _ {}
      :answer(choice) => _ = work.answer(choice)
      :postpone => if samples.question_of(work) is some(pair) { work.postpone(pair) }
      :withdraw(index) => if index < work.known.answers.size { work.withdraw(Size(index)) }
      :reverse(choice) => if not work.known.answers.is_empty() {
        _ = work.reverse(Int(choice) % work.known.answers.size) catch _ {}
      }
      :aim_for(top) => work.top = top
      :toggle_aside(choice) => work.toggle_aside(Int(choice) % work.known.count())
      :rename(choice, name) => work.rename(Int(choice) % work.known.count(), name) catch _ {}
    }
  }

  expect decode(encode(work)) == work
}

test "so is a long one" {
  var work = Survey.new()
  work.top = 60
  for number in 0..60 { work.add_project("Project {number}") }
  for turn in 0..90 {
    if turn % 4 == 0 and samples.question_of(work) is some(pair) { work.postpone(pair) }
    _ = work.answer(if turn % 10 == 0 { :equal } else if turn % 3 == 0 { :left } else { :right })
  }

  expect work.known.answers.size == 90 and not work.postponed.is_empty()
  expect decode(encode(work)) == work
}

test "conclusions are drawn from a file's answers" {
  work = decode(example)
  expect work.top == 2 and work.known.relation(1, 2) == :above
}

test "a file that breaks the rules is refused, with the reason" {
  expect refusal(example.replace(`"second": "C"`, each(`"second": "B"`, `"second": "A"`)))
    == "answer 2 is about a pair that earlier answers decide"
  expect refusal(example.replace(`"first": "B"`, `"first": "Z"`))
    == `"Z" isn't in the list of projects`
  expect refusal(example.replace(`"C"]`, `"a"]`))
    == "project 3: that project is already on the list"
  expect refusal(example.replace("[]", `[{"left": "A", "right": "A"}]`))
    == `"A" is paired with itself`
  expect refusal(example.replace(`"top": 2`, `"top": 0`)).contains("top")
  expect decode(example.replace(`"top": 2`, `"top": 2, "notes": ""`)) fails Invalid { .. }
  expect decode(each("", "\{}", "shopping list")) fails Invalid { .. }
}

// Earlier releases let these in, and their answers mustn't be locked away.
test "a file whose names can't be seen or told apart still opens" {
  work = decode(example.replace(`"B"`, "\"A\u{200b}\"").replace(`"C"`, "\"\u{200b}\""))
  expect work.list.names == ["A", "A\u{200b}", "\u{200b}"]
  expect work.known.answers == decode(example).known.answers and decode(encode(work)) == work
}

test "a postponed pair that the file's answers decide is no longer postponed" {
  var work = decode(example.replace("[]", `[{"left": "B", "right": "C"}]`))
  work.withdraw(1)
  expect work.postponed.is_empty()
}

test "a file names the projects that are set aside, and has no such field if there are none" {
  expect decode(example).names_aside().is_empty()
  expect encode(decode(example)) == json.pretty(json.parse(example).json()) + "\n"

  field = each(`"set_aside": ["C", "A"]`, `"set_aside": ["A", "c", "C"]`)
  expect decode(example.replace("[]", "[], {field}")).names_aside() == ["A", "C"]
  expect refusal(example.replace("[]", `[], "set_aside": ["Z"]`))
    == `"Z" isn't in the list of projects`
}
