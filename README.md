# This One or That

This program helps you rank a list of projects that's too long to put in order by eye. It fills the terminal, shows two projects at a time, and asks which matters more. It skips every pair that your answers already decide, and stops when the top ten is settled. For sixty projects that takes about 102 of the 1,770 possible questions.

It makes three promises, which are [proved](#whats-proved) for its reasoning, and tested for its screen and files:
1. The ranking never contradicts an answer that still stands.
2. You're never asked about a pair whose order follows from your earlier answers.
3. Withdrawing an answer removes exactly those conclusions that had no other support.

## Ranking a list
Run these commands at the top of this repository. They build the program, write a list with a project on each line, and start ranking it in the folder tmp/plans.

    stet build
    printf 'Search\nBilling\nExport\nDark mode\n' > tmp/projects.txt
    tmp/main tmp/plans --add tmp/projects.txt

The screen asks about Search and Billing. Press `1` to pick the project on the left, or `2` for the one on the right. After the keys `1`, `2` and `1`, the file tmp/plans/ranking.txt has this:

    4 projects, 3 answers, 1 of the top 4 settled

    1     Search
    2-3?  Dark mode
    2-4?  Billing
    3-4?  Export

    ? marks an unsettled place, which could be anywhere in the range shown.

Press `1` once more, and every place is settled. Then press `q` to quit. You can also quit at any earlier point, since every change is saved at once, and `tmp/main tmp/plans` carries on where you left off.

There are two options:
- `--add LIST` adds a project for each line of a file. You can repeat it. The lists are added in the order given, or not at all if one can't be read or is refused.
- `--top 5` settles five places instead of ten.

## The keys
| Key | What it does |
|-|-|
| `←` or `1`, `→` or `2` | Picks the left or the right project. |
| `=` or `e` | Calls them equal. Projects that tie share a place, such as `2=`. |
| `p` or Space | Postpones the question until no other is worth asking. |
| `u` | Withdraws the newest answer. |
| `w` | Opens the Withdraw dialog, which lists the answers. Type to search. Enter withdraws the selected one, and Ctrl-R reverses it. |
| `a` | Opens the Add dialog. Type a name or paste a list, and press Enter. |
| `l` | Opens the Projects dialog, which lists the projects. Type to search. Enter sets the selected one aside or brings it back, and Ctrl-R renames it. |
| Esc | Closes a dialog. |
| `+`, `-` | Settles one place more, or one fewer. |
| `↑`, `↓`, Page Up, Page Down | Scrolls the ranking. |
| `s` | Saves the ranking again, and says where it is. |
| `q` | Saves it and quits. |

Postponing can cost extra answers. A top ten of sixty was measured at about 102 answers with no postponement, a median of 120 with one, and 150 with five.

A search matches parts of words, so an exact match may not be the one that's selected. Look at the selection before you press Enter or Ctrl-R.

## Changing an answer
`u` never undoes a withdrawal, although the screen calls it "undo". It withdraws another answer.

Reversing turns `Search > Billing` into `Billing > Search`, which replaces it and becomes your newest answer. `u` withdraws that like any other, and doesn't bring the old one back.

An answer of "equal" can't be reversed. Nor can one that your other answers also imply, since the opposite would contradict them. With A > B and B > C standing, withdraw or reverse one of those before you reverse A > C.

## Changing the projects
In the Add dialog, Enter always empties the text, and adds nothing for a blank line. The dialog shows how many names it has refused, and the latest with its reason. Esc drops any names that you haven't entered.

Some terminals send a paste as plain keys. A vertical tab is then the key Ctrl-K and a form feed is Ctrl-L, so two names that have only one of those between them are joined.

A project can be set aside, but never removed. It then takes no place and is never asked about, so the places and the top are counted among the remaining ones. Its answers still stand, and so does all that follows through it: A above X and X above B still put A above B. Its name stays taken, so `--add` leaves it aside. ranking.txt lists such projects at its end, under `Set aside:`.

A renamed project keeps its answers, postponements and place. Its old name becomes free, so `--add` with a list that still has that name adds it as a new project.

A long list is slower, since the time for a key grows with the square of its length. With the saves, it's about 4 ms for sixty projects, and 20 ms for a thousand, or 12 ms if half of them are set aside.

## Your folder
Your work is saved in answers.json, which is checked each time it's loaded. The ranking is kept up to date beside it, in ranking.txt, and the screen warns you for as long as that can't be written.

The program won't start in a folder whose ranking.txt seems to be your own. That means an ordinary file that isn't empty, in a folder that has neither answers.json nor a spare file (see below). Move the file away, or choose another folder. The protection goes no further: in a folder that has either, or once a run has started, ranking.txt is replaced whoever wrote it.

If something else changes answers.json during a run, the program warns you within a second, and saves nothing over it. Quit and start again to open the changed file. A change that comes in the instant between the program's reading a file and replacing it is overwritten.

## If your answers can't be saved
While answers.json can't be saved, for any reason, your work is kept beside it in a *spare file*. That's called answers-unsaved-N.json, with the lowest N that's free and wasn't taken when the run started. The warning names the file, and so does the error if you leave.

To bring a spare file's work back:
1. Quit the program.
2. Rename the spare file to answers.json. This replaces the work that answers.json has, and doesn't merge the two.
3. Start again.

While your work goes to a spare file, or can't be saved at all, ranking.txt waits until you press `s`, even when you leave. A spare file doesn't take answers.json's permissions, so it may be less private.

A run removes its own spare file once answers.json has the work again. It leaves any others alone, and says at its start that they're there.

If the spare file can't be written either, as on a full disk, the warning says that your answers aren't on the disk. They're then printed when you leave, so closing the window or killing the program can lose them.

In any window of at least 40 columns by 8 rows, with or without a dialog, the warning shows the spare file's whole name or says that your answers aren't on the disk. The rest of it may be cut off.

## What's proved
`stet prove` shows that these hold for every input.

### The three promises
1. **The ranking never contradicts an answer that still stands.** If neither project is set aside, the winner is listed before the loser, with a better range of places, and equal projects have the same range.
2. **No pair is asked whose order is implied.** Only a pair that's worth asking is chosen: its order isn't implied, neither project is set aside, and both could still take a top place.
3. **A withdrawal removes exactly the conclusions that had no other support.** The program concludes a pair's order exactly when every ranking that fits the standing answers agrees on it. That holds after any answer, addition, withdrawal or reversal.

### Places
- The ranking has each remaining project once, and none that's set aside, in order of the middles of their ranges.
- In any ranking that fits all the standing answers, a project's place among the remaining ones is within its range, and each end of the range is its place in one of them. So a place is unsettled exactly when further answers could still change it.
- A place's label ends in `?` exactly when it's unsettled, and in `=` exactly when it's settled and shared.
- The count in "3 of the top 10 settled" is never more than the projects that are settled in a top place. It reaches "10 of the top 10" exactly when the questions stop.

### Questions
- There's a question exactly when a project that could take a top place is unsettled.
- A pair stays postponed, and keeps its turn, until an answer decides its order or it's postponed again. A pair whose order is known is never among the postponed.
- While a postponed pair is worth asking, questions about other projects come first. It comes back only when every pair that's worth asking has been postponed, and then the oldest is first.

### Answers
- An answer is recorded for the pair that was asked, on the side that was chosen. A withdrawal removes just the newest answer, or the selected one. Adding projects, postponing and changing the top leave the answers alone.
- A reversal replaces just the selected answer with its opposite, as the newest, and closes the dialog. It changes no project and not the top, and ends just the postponements whose order is then known.
- A reversal is refused only for an answer of "equal", or if no ranking would fit the opposite along with the other answers. Then the work, the dialog, its search and its selection stay as they were.

### Projects
- A name is never empty, and has no control characters or direction marks.
- Entering names in the Add dialog empties its text and leaves it open, and each of them makes exactly one new project or one refusal.
- Setting a project aside or bringing it back changes nothing else in the work: no answer, postponement or pair's order. It leaves the dialog open, with its search and selection.
- A rename changes just that project's name. One that's refused changes nothing, and leaves the text to be corrected.

### Saving
- A run takes its lock before it reads answers.json. If that file is there but can't be read, loading fails, and doesn't start an empty list.
- The answers count as saved exactly when their save succeeds, which means that they've just been written to answers.json, or found there. If a failed save names a spare file, the work has just been written to that file, or found there.
- Saving the answers replaces or removes a file only after reading it and recognizing it as this run's own. It removes the spare file only after answers.json has the work.
- Unless a failed save is reported, each update of ranking.txt leaves the file with the text that was prepared for it.

## What's only tested
The proofs don't rule out a panic. Nor do they cover which key does what, what the screen shows, or the text that goes in the files. `stet test --scripts` tests these.

**The screen and its keys.** After random keys, the cards, the ranking, the count and the answers are compared with a model that lists every possible ranking of up to five projects. Random typing and pasting in the Add and Projects dialogs has to leave them open, and the answers alone. In random windows from 40 by 8 up, the warning has to say where your answers are. There are examples for scrolling, colors, searching, which answer or project is selected, the notices and the warnings.

**Names and lists.** Of random names, sent as plain keys or as a paste, each has to become its own project or be counted as refused. It's only tested how a text is split into names, which names count as blank or the same, which are refused, and that every list for `--add` is added or none is.

**The lines of ranking.txt.** Over random work they're read back, and have to keep every standing answer, mark exactly the unsettled places, give the exact count and end with the projects that are set aside. They're compared with the model for up to five projects, and with the proved conclusions for fourteen. After random keys and outside changes, the file has to match the screen unless there's a warning.

**Saving and loading.** Your work has to read back the same, and to outlast simulated kills, power cuts, full disks, panics, two runs at once and outside changes to answers.json and the spare files. A reversal that's cut short has to leave the old answer or the reversed one. These are only tested too:
- Every change is saved, and the screen shows how the save went.
- The lock keeps a second run out.
- A run never mistakes someone else's file for its own.
- The lowest free spare file is chosen, and never one that was there at the start.
- A first run leaves your own ranking.txt alone, and a link can't make the ranking overwrite the answers.

**The rest.** It's only tested that adding a project, renaming one and changing the top take effect. The same goes for the count of pairs that are open again, and for the number of questions.

## The code
| In src/ | What it has |
|-|-|
| order.stet | The answers, their conclusions and which projects are set aside |
| meaning.stet | The proof that those are just what the answers imply |
| ranking.stet, questions.stet | Each project's places, and the next pair to ask |
| projects.stet, survey.stet | The names and their rules, and the user's work as a whole |
| saved.stet, report.stet | The formats of the answers and the ranking |
| workspace.stet, spares.stet, own_files.stet | The folder, its spare files, and how a run knows its own files |
| lists.stet | The lists that `--add` names |
| app.stet, dialogs.stet | The state of the interface, and of each dialog |
| view.stet, main.stet | The screen and its keys, and the command line and when to save |
| proofs/ | The longer lemmas |
| screens/ | Tests of the screen with no terminal or disk, a file for each subject |
| runs/ | Tests of whole runs on a simulated machine, a file for each subject |
| model.tests, reader.tests | A slow model that lists every possible ranking, and a reader that checks a ranking's text against it |
| samples.tests, keyboard.tests | The examples and the keys that tests share |

Each other .tests file in src/ tests the module of its name, and the scripts in test/ run the built program. NOTES.md has the rules that must always hold, and the finer ones that this page leaves out.
