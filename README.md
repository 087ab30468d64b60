# This One or That

Ranks a list of projects by asking which of two matters more. It skips every pair that your answers already decide, and stops when the top ten is settled. For sixty projects that takes about 103 of the 1,770 possible questions.

    stet build
    printf 'Search\nBilling\nExport\nDark mode\n' > tmp/projects.txt
    tmp/main tmp/plans --add tmp/projects.txt

The first argument is a folder for your work. Every change is saved there at once, in answers.json, and `tmp/main tmp/plans` carries on where you left off. The ranking is kept up to date beside it, in ranking.txt, and the screen says so for as long as that can't be written. `--add` reads a project from each line of a file. It can be repeated, and the lists are added in the order given, or not at all if one can't be read or is refused. `--top 5` settles five places instead of ten. If answers.json is changed during a run, the program warns you, and saves nothing over it. Quitting and starting again opens the changed file.

If ranking.txt is an ordinary file that isn't empty, and the folder has neither answers.json nor a spare file, the program takes it for yours. It refuses to start and changes nothing, so move that file away or choose another folder. That's the limit of the protection: in a folder that has either, or once a run has started, ranking.txt is replaced whoever wrote it.

While answers.json can't be saved, for that or any other reason, your work is kept beside it in a spare file, answers-unsaved-N.json, with the lowest N that's free and wasn't taken when the run started. The warning names that file, and so does the error if you leave. To bring a spare file's work back, quit before renaming it to answers.json, and then start again. Renaming replaces the work now shown, which is what answers.json has, and doesn't merge the two. A run removes its own spare file once answers.json has the work again. It leaves any others alone, and says at its start that they're there. If the spare file can't be written either, as on a full disk, the warning says that your answers aren't on the disk. They're then printed when you leave, so closing the window or killing the program can lose them. In any window of at least 40 columns by 8 rows, with or without a dialog, the warning shows the spare file's whole name or says that your answers aren't on the disk. The rest of it may be cut off.

| Key | What it does |
|-|-|
| `←` or `1`, `→` or `2` | Picks the left or the right project |
| `=` or `e` | Calls them equal |
| `p` or Space | Postpones the question until no other is worth asking |
| `a` | Adds projects, typed or pasted, until Esc. Enter always empties the text, and adds nothing for a blank line. The dialog shows how many names it has refused, and the latest with its reason |
| `l` | Lists the projects, until Esc. Type to search. Enter sets the selected one aside or brings it back, and Ctrl-R renames it |
| `u` | Withdraws the newest answer |
| `w` | Lists the answers. Type to search. Enter withdraws the selected one, and Ctrl-R reverses it |
| `+`, `-` | Settles one place more, or one fewer |
| `↑`, `↓`, Page Up, Page Down | Scrolls the ranking |
| `s` | Saves the ranking again, and says where it is |
| `q` | Saves it and quits |

After the keys `1`, `2` and `1` in that example, ranking.txt has the following. Projects that tie share a place, such as `2=`.

    4 projects, 3 answers, 1 of the top 4 settled

    1     Search
    2-3?  Dark mode
    2-4?  Billing
    3-4?  Export

    ? marks an unsettled place, which could be anywhere in the range shown.

Reversing turns `Search > Billing` into `Billing > Search`, which replaces it and becomes your newest answer. `u` withdraws that like any other, and doesn't bring the old one back. An answer of "equal" can't be reversed. Nor can one that your other answers also imply, since the opposite would contradict them: with A > B and B > C standing, withdraw or reverse one of those before you reverse A > C.

A project that's set aside takes no place and is never asked about, so the places and the top are counted among the remaining ones. Its answers still stand, and so does all that follows through it: A above X and X above B still put A above B. Its name stays taken, so `--add` leaves it aside. ranking.txt lists such projects at its end, under `Set aside:`.

A renamed project keeps its answers, postponements and place. Its old name becomes free, so `--add` with a list that still has that name adds it as a new project.

## What's proved
- The program concludes a pair's order exactly when every ranking that fits the standing answers agrees on it. That holds after any answer, addition, withdrawal or reversal, so a withdrawal removes just the conclusions that had no other support.
- The ranking has each remaining project once, and none that's set aside, in order of the middles of their ranges. If both remain, the winner of a standing answer is listed before its loser, with a better range of places, and equal projects have the same range.
- In any ranking that fits all the standing answers, a project's place among the remaining ones is within its range, and each end of the range is its place in one of them. So a place is unsettled exactly when further answers could still change it.
- A place's label ends in `?` exactly when it's unsettled, and in `=` exactly when it's settled and shared.
- The count in "3 of the top 10 settled" is never more than the projects that are settled in a top place. It reaches "10 of the top 10" exactly when the questions stop.
- Only a pair that's worth asking is chosen for a question: its order isn't implied, neither project is set aside, and both could still take a top place. There's a question exactly when a project that could take a top place is unsettled.
- An answer is recorded for the pair that was asked, on the side that was chosen. A withdrawal removes just the newest answer, or the selected one. Adding projects, postponing and changing the top leave the answers alone, and entering a name never closes the Add dialog.
- A reversal replaces just the selected answer with its opposite, as the newest, and closes the dialog. It changes no project and not the top, and ends just the postponements whose order is then known. It's refused only for an answer of "equal", or if no ranking would fit the opposite along with the other answers. Then the work, the dialog, its search and its selection stay as they were.
- Setting a project aside or bringing it back changes nothing else in the work: no answer, postponement or pair's order. It leaves the dialog open, with its search and selection. A rename changes just that project's name, and one that's refused changes nothing and leaves the text to be corrected.
- A pair stays postponed, and keeps its turn, until an answer decides its order or it's postponed again. A pair whose order is known is never among the postponed.
- While a postponed pair is worth asking, questions about other projects come first. It comes back only when every pair that's worth asking has been postponed, and then the oldest is first.
- A name is never empty, and has no control characters or direction marks.
- Entering names in the Add dialog empties its text, and each of them makes exactly one new project or one refusal. Splitting the text into names, which names are refused and showing the refusals are only tested.
- A run takes its lock before it reads answers.json. If that file is there but can't be read, loading fails, and doesn't start an empty list.
- The answers count as saved exactly when their save succeeds, which means that they've just been written to answers.json, or found there. If a failed save names a spare file, the work has just been written to that file, or found there.
- Saving the answers replaces or removes a file only after reading it and recognizing it as this run's own. It removes the spare file only after answers.json has the work.
- Unless a failed save is reported, each update of ranking.txt leaves the file with the text that was prepared for it. That this text is the ranking on the screen is only tested.

## What's only tested
The proofs don't rule out a panic. Nor do they cover which key does what, what the screen shows, or the text that goes in the files. These are tested:
- **The screen and its keys.** After random keys, the cards, the ranking, the count and the answers are compared with a model that lists every possible ranking of up to five projects. Random typing and pasting in the Add dialog has to leave it open, and the answers alone. So do random keys in the Projects dialog. Of random names, sent as plain keys or as a paste, each has to become its own project or be counted as refused. Scrolling, colors, searching the answers and the projects, which answer or project is selected, the notices and the warnings have examples. In random windows from 40 by 8 up, and after random keys in each dialog, the warning has to say where your answers are.
- **The lines of ranking.txt.** Over random work they're read back, and have to keep every standing answer, mark exactly the unsettled places, give the exact count and end with the projects that are set aside. That's against the model for up to five projects, and against the proved conclusions for fourteen. After random keys and outside changes, the file has to match the screen unless there's a warning.
- **Saving and loading.** Your work reads back the same, and outlasts simulated kills, power cuts, full disks, panics, two runs at once and outside changes to answers.json and the spare files. A reversal that's cut short leaves the old answer or the reversed one. It's only tested that every change is saved, that the screen shows how the save went, that the lock keeps a second run out, that the lowest free spare file is chosen and never one that was there at the start, that a first run leaves your own ranking.txt alone, that a link can't make the ranking overwrite the answers, and that a run never mistakes someone else's file for its own. An outside change in the instant between reading a file and replacing it is overwritten, and any other takes up to a second to be noticed.
- That adding a project, renaming one and changing the top take effect, which new names are refused, the count of pairs that are open again, how a list is split into names, that every list for `--add` is added or none is, which names count as blank or the same, and the number of questions.

What's read from answers.json is checked each time it's loaded.

The time for a key grows with the square of the list's length. With the saves, it's about 4 ms for sixty projects, and 20 ms for a thousand, or 12 ms if half of them are set aside.

## The code
| In src/ | What it has |
|-|-|
| order.stet | The answers, their conclusions and which projects are set aside |
| meaning.stet | The proof that those are just what the answers imply |
| ranking.stet, questions.stet | Each project's places, and the next pair to ask |
| projects.stet, survey.stet | The names, and the user's work as a whole |
| saved.stet, report.stet | The formats of the answers and the ranking |
| workspace.stet, spares.stet | Their folder, and the spare files in it |
| app.stet, view.stet, main.stet | The interface |
| proofs/ | The longer lemmas |
| model.tests, reader.tests | A slow model that lists every possible ranking, and a reader that checks a ranking's text against it |
