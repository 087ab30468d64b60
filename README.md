# This One or That

Ranks a list of projects by asking which of two matters more. It skips every pair that your answers already decide, and stops when the top ten is settled. For sixty projects that takes about 103 of the 1,770 possible questions.

    stet build
    printf 'Search\nBilling\nExport\nDark mode\n' > tmp/projects.txt
    tmp/main tmp/plans --add tmp/projects.txt

The first argument is a folder for your work. Every change is saved there at once, in answers.json, and `tmp/main tmp/plans` carries on where you left off. `--add` reads a project from each line of a file, and `--top 5` settles five places instead of ten. To rename or remove a project, edit answers.json between runs.

| Key | What it does |
|-|-|
| `←` or `1`, `→` or `2` | Picks the left or the right project |
| `=` or `e` | Calls them equal |
| `p` or Space | Postpones the question until no other is worth asking |
| `a` | Adds projects, typed or pasted |
| `u` | Withdraws the newest answer |
| `w` | Lists the answers, to search for one and withdraw it |
| `+`, `-` | Settles one place more, or one fewer |
| `↑`, `↓`, Page Up, Page Down | Scrolls the ranking |
| `s` | Saves the ranking in the folder, as ranking.txt |
| `q` | Saves it and quits |

After the keys `1`, `2`, `1` and `s` in that example, ranking.txt has the following. Projects that tie share a place, such as `2=`.

    4 projects, 3 answers, 1 of the top 4 settled

    1     Search
    2-3?  Dark mode
    2-4?  Billing
    3-4?  Export

    ? marks an unsettled place, which could be anywhere in the range shown.

## What's proved
- The program concludes a pair's order exactly when every ranking that fits the standing answers agrees on it. That holds after any answer, addition or withdrawal, so a withdrawal removes just the conclusions that had no other support.
- The ranking has each project once. The winner of a standing answer is listed before its loser, with a better range of places, and equal projects have the same range.
- In any ranking that fits the answers, a project's place is within its range. So a settled place can't be changed by further answers.
- The pair chosen for a question is never one whose order is implied, and both its projects could still take a top place. There's a question exactly when some such project's place is unsettled.
- A postponed pair comes back only when every pair that's worth asking has been postponed.

## What's only tested
The screen and its keys, including which answer a key records or withdraws, the text and marks of ranking.txt, the handling of names, and the number of questions. So are saving and loading, under simulated kills, power cuts, full disks and two runs at once. What's read from answers.json is checked each time it's loaded.

The time for a key grows with the square of the list's length. It's about 1 ms for sixty projects, and 20 ms for a thousand.

## The code
| In src/ | What it has |
|-|-|
| order.stet | The answers and their conclusions |
| meaning.stet | The proof that those are just what the answers imply |
| ranking.stet, questions.stet | Each project's places, and the next pair to ask |
| projects.stet, survey.stet | The names, and the user's work as a whole |
| saved.stet, report.stet, workspace.stet | The two files' formats, and their folder |
| app.stet, view.stet, main.stet | The interface |
| model.tests | A slow model that lists every possible ranking |
