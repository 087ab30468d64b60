// What the screen shows, and what each key does.
import extra/term_ui as ui
import extra/tui { Run, Style }
import ./app { AnswersSave, App, Notice }
import ./dialogs { NewNames, Refusal, Search }
import ./questions { Pair }
import ./ranking { Standing }
import ./report
import ./survey { Survey }

const bold = Style { bold: true }
const muted = Style { dim: true }
const notice_style = Style { color: :cyan }
const warning_style = Style { color: :red, bold: true }
const settled_style = Style { color: :green }
const unsettled_style = Style { color: :yellow }

pub fn show(edit state: App, standings: [Standing], save_ranking: fn(edit App)) {
  proved require standings == state.work.standings()

  ui.row(gap: 2, padding: (1, 0), () => {
    ui.label("This One or That", style: bold)
    ui.label(report.progress(state.work, standings), align: :right, width: :fill)
  })

  ui.separator()

  // A dialog could cover the warnings, so it shows them itself.
  if state.dialog is none { warnings(state) }
  if state.work.question(standings) is some(pair) {
    question(state.work, pair)
  } else {
    no_question(state.work)
  }

  ui.text(
    if state.dialog is none { notice_text(state.notice) } else { "" },
    style: notice_style,
    align: :center,
  )
  ranking_panel(state.work, standings)
  aside_count = state.work.known.count() - standings.size
  if aside_count > 0 { ui.label("{aside_count} set aside", align: :right) }
  ui.key_help()

  match state.dialog {
    none => main_keys(edit state, save_ranking)
    some(:adding(_)) => add_dialog(edit state)
    some(:withdrawing(_)) => withdraw_dialog(edit state)
    some(:listing(_)) => projects_dialog(edit state, standings)
    some(:renaming(_)) => rename_dialog(edit state)
  }

  // A small dialog can cut its warnings off or scroll them away, so the last row repeats this one.
  if state.dialog is not none {
    ui.overlay(:bottom_left, width: :fill, () => whereabouts(state.answers_save))
  }
}

fn notice_text(notice: Notice) -> Text {
  match notice {
    :blank => ""
    :outcome(text) => text
    :opening([], added) => added else ""
    :opening(earlier_spares, added) => {
      which = if earlier_spares.size == 1 { "it" } else { "one" }
      spares = "An earlier run left unsaved work in {earlier_spares.join(", ")}.\n"
        + "Quit before renaming {which} to answers.json. Renaming replaces the work now shown."

      // The spare files come first, since a short window cuts off the end.
      if added is some(text) { "{spares}\n{text}" } else { spares }
    }
  }
}

fn dialog_notice(notice: Notice) { ui.text(notice_text(notice), style: notice_style) }

fn warnings(state: App) {
  whereabouts(state.answers_save)
  match state.answers_save {
    :saved(none) => {}
    :saved(some(reason)) => warn("Can't remove the spare file, which isn't needed now: {reason}")
    :in_spare(reason, _) => warn("Not saved: {reason}")
    :not_on_disk(reason, spare_reason) => {
      warn("Not saved: {reason}\nNor in a spare file: {spare_reason}")
    }
  }

  if state.ranking_save is :failed(reason) { warn("Can't save the ranking: {reason}") }
}

// Says where unsaved answers are. It has to fit one row of 40 columns, since a small window can cut
// off anything longer.
fn whereabouts(outcome: AnswersSave) {
  match outcome {
    :saved(_) => {}
    :in_spare(_, name) => ui.with_size(height: :fixed(1), (columns, _) => {
      sentence = "Your work is kept in {name}."
      warn(if sentence.size <= columns { sentence } else { "Kept in {name}." })
    })
    :not_on_disk(_, _) => warn("Your answers aren't on the disk.")
  }
}

fn warn(text: Str) { ui.text(text, style: warning_style) }

fn main_keys(edit state: App, save_ranking: fn(edit App)) {
  if ui.is_pressed(:left) or ui.is_pressed(:char('1')) { state.answer(:left) }
  if ui.is_pressed(:right) or ui.is_pressed(:char('2')) { state.answer(:right) }
  if ui.is_pressed(:char('=')) or ui.is_pressed(:char('e')) { state.answer(:equal) }
  if ui.is_pressed(:char('p')) or ui.is_pressed(:char(' ')) { state.postpone() }
  if ui.is_pressed(:char('a'), help: "add") { state.open(:adding(NewNames {})) }
  if ui.is_pressed(:char('l'), help: "projects") { state.open(:listing(Search {})) }
  if ui.is_pressed(:char('u'), help: "undo") { state.withdraw_newest() }
  if ui.is_pressed(:char('w'), help: "withdraw") { state.open(:withdrawing(Search {})) }
  if ui.is_pressed(:char('+'), help: "more places") { state.widen_top() }
  if ui.is_pressed(:char('-'), help: "fewer") { state.narrow_top() }
  if ui.is_pressed(:char('s'), help: "save") { save_ranking(edit state) }
  if ui.is_pressed(:char('q'), help: "quit") { ui.quit() }
}

fn question(work: Survey, pair: Pair) {
  reminder = if work.postponed.has(pair) { " (Only postponed pairs are left.)" } else { "" }
  ui.label("Which matters more?{reminder}", align: :center)
  ui.row(gap: 1, () => {
    card("← or 1", work.name(pair.left))
    card("→ or 2", work.name(pair.right))
  })

  ui.label("= they're equal    p postpone", style: muted, align: :center)
}

fn card(keys: Str, name: Str) {
  ui.panel(keys, width: :fill, padding: (1, 1), () => ui.text(name, style: bold, align: :center))
}

fn no_question(work: Survey) {
  remaining = work.known.remaining().size
  (headline, advice) = if remaining < 2 {
    or_bring_back = if remaining < work.known.count() { ", or l to bring some back" } else { "" }
    ("It takes two projects to choose between.", "Press a to add some{or_bring_back}.")
  } else if work.top < remaining {
    ("The top {work.top} is settled.", "Press + to settle one more place.")
  } else {
    ("Every place is settled.", "Press a to add more projects.")
  }

  ui.column(gap: 1, padding: (1, 2), () => {
    ui.label(headline, style: bold, align: :center)
    ui.label(advice, align: :center)
  })
}

fn ranking_panel(work: Survey, standings: [Standing]) {
  places = report.place_column(standings)
  ui.panel("Ranking (? is unsettled, = is a tie)", height: :fill, padding: (1, 0), () => {
    ui.scroll_list("ranking", standings.size, row => {
      standing = standings[row]
      is_out = standing.best > work.top
      place_style = if standing.is_settled() { settled_style } else { unsettled_style }
      ui.styled_text(
        runs: [
          Run { text: "{places[row]}  ", style: Style { ..place_style, dim: is_out } },
          Run { text: work.name(standing.project), style: Style { dim: is_out } },
        ],
        wraps: false,
      )
    })
  })
}

fn add_dialog(edit state: App) {
  ui.dialog("add", "Add projects", width: :percent(80), gap: 1, () => {
    warnings(state)
    hint = "Type a name, or paste a list"
    if ui.text_input("name", edit state.new_names().typed, placeholder: hint, max_rows: 5) {
      state.add_typed()
    }

    dialog_notice(state.notice)
    refusals(state.new_names().refusals)
    ui.label("Enter add  Esc done", style: muted)
    if ui.is_pressed(:escape) { state.close_dialog() }

    // Among plain keys the input would drop this line break, and so join two names.
    ui.on_event(event => {
      is_next_line = event is :unknown(bytes) and bytes == "\u{85}".bytes
      if is_next_line { state.add_typed() }
      is_next_line
    })
  })
}

fn refusals(refused: [Refusal]) {
  latest = refused.last() else return
  heading = if refused.size == 1 {
    "1 name was refused"
  } else {
    "{refused.size} names were refused. The latest"
  }

  ui.column(style: notice_style, () => {
    // A very long name mustn't push its reason out of sight.
    ui.column(height: :at_most(3), () => ui.text("{heading}: {latest.name}"))
    ui.text("Not added: {latest.problem.message}.")
  })
}

fn withdraw_dialog(edit state: App) {
  key = search_dialog("Withdraw an answer", edit state, (edit current) => {
    matching = current.search().matching_answers(current.work)
    _ = match_list(edit current, matching, "No answers found.", (work, index) => {
      number = "{index + 1}".pad_start(4)
      "{number}  {report.answer_text(work, work.known.answers[index])}"
    })

    if current.notice is not :blank { dialog_notice(current.notice) }
    ui.label("↑ ↓ choose  Enter withdraw  Ctrl-R reverse  Esc cancel", style: muted)
  })

  if key is :enter { state.withdraw_selected() }
  if key is :ctrl_r { state.reverse_selected() }
}

fn projects_dialog(edit state: App, standings: [Standing]) {
  places = report.place_by_project(state.work, standings)
  key = search_dialog("Projects", edit state, (edit current) => {
    matching = current.search().matching_projects(current.work)
    selected = match_list(edit current, matching, "No projects found.", (work, project) => {
      "{places[project]}  {work.name(project)}"
    })

    dialog_notice(current.notice)
    is_aside = selected is some(project) and current.work.known.is_aside[project]
    action = if is_aside { "bring back" } else { "set aside" }
    ui.label("↑ ↓ choose  Enter {action}  Ctrl-R rename  Esc done", style: muted)
  })

  if key is :enter { state.toggle_selected() }
  if key is :ctrl_r { state.begin_renaming() }
}

// The keys that act on the selected match.
type MatchKey = enter | ctrl_r

// A dialog with a search above its contents. Typing selects the first match, and Esc closes it.
fn search_dialog(title: Str, edit state: App, contents: fn(edit App)) -> MatchKey? {
  var key: MatchKey? = none
  ui.dialog(title, title, width: :percent(90), height: :percent(80), () => {
    warnings(state)
    edit search = state.search()
    if ui.text_input("search", edit search.typed, placeholder: "Type to search") { key = :enter }
    if ui.has_changed("searched", search.typed) { search.selected = 0 }
    ui.separator()
    contents(edit state)
    if ui.is_pressed(:char('r'), mods: :ctrl) { key = :ctrl_r }
    if ui.is_pressed(:escape) { state.close_dialog() }
  })

  key
}

// Lists the answers or the projects that match the search, and returns the selected one.
fn match_list(
  edit state: App,
  matching: [Size],
  if_none: Str,
  describe: fn(Survey, Size) -> Text,
) -> Size? {
  if matching.is_empty() { ui.label(if_none) }
  selected = ui.list("matches", matching.size, state.search().selected, takes_focus: false, row => {
    ui.text(describe(state.work, matching[row]))
  })

  state.search().selected = selected
  matching.get(selected)
}

fn rename_dialog(edit state: App) {
  ui.dialog("rename", "Rename a project", width: :percent(80), gap: 1, () => {
    warnings(state)

    // A field of one row would turn a pasted line break into a space, and it has to be refused.
    is_entered = ui.text_input("new name", edit state.renaming().typed, max_rows: 5)
    dialog_notice(state.notice)
    ui.label("Enter accept  Esc cancel", style: muted)
    if is_entered { state.rename() }
    if ui.is_pressed(:escape) { state.return_to_list() }
  })
}
