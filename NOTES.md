# Notes

## Open questions about the spec
There are none.

## Rules that must always hold
1. The ranking never contradicts an answer that still stands.
2. I'm never asked about a pair whose order follows from my earlier answers.
3. Everything that follows from my standing answers is concluded, and nothing else is. So withdrawing an answer removes exactly those conclusions that had no other support.
4. A place is shown as settled only if no further answer could change it.
5. The questions go on until the top places are settled, and then they stop.
6. A project that's set aside never takes a place or appears in a question. The others' places are exactly those that all my standing answers allow among them.
7. Nothing that I do in the Add or Projects dialog, even a paste, changes an answer, or what's known about any pair.
8. Each name that I enter, or list for `--add`, becomes its own project unless I'm told otherwise. Two names are never joined, with one exception: in a paste that arrives as plain keys, a vertical tab is the key Ctrl-K and a form feed is Ctrl-L, so neither ends a name.
9. Reversing an answer changes no other answer, no project, and not how many places I've asked for. However the program stops, the next run has either the old answer or the reversed one, and never both or neither.
10. An answer that the screen has confirmed is in a file in my folder, however the program stops, unless the screen says that it isn't on the disk. While answers.json can't be saved, any window of at least 40 by 8 says that, or names the spare file.
11. Unless the screen warns of a failed save, ranking.txt has the ranking that the screen shows.
12. A run never changes or removes a spare file that it didn't write, and never keeps its work under the name of one that was there when it started.

## Other rules

### Questions and places
- "Equal" is exact: if A equals B and B equals C, then A equals C, and whatever is above one is above all three.
- "The top ten" means which ten, and also their order. A tie at the last top place includes everyone tied, so it can have more than ten projects.
- A postponed pair doesn't come back while it isn't worth asking. If that's because a project is set aside, it holds back no other question, and keeps its turn for when that project returns.
- A postponement that an answer or a reversal has ended doesn't return if a withdrawal opens that pair again.
- After a withdrawal, the screen says so if other answers still imply that order. Otherwise it counts the pairs of remaining projects that are open again, which can be 0.
- The count of projects, the ties and the limits of `+` and `-` take in only the remaining projects. The count of answers takes in all.

### Names and lists
- Names that differ only in case or spacing are one project. Spacing is tidied, and byte-order marks are dropped.
- Characters that can't be seen, such as a zero-width space, stay in a name, since some scripts need them. But they don't make a new name differ from another or from a blank, and a search ignores them. An answers.json that already has such names still opens.
- A rename follows the rules for a new name, against every other project, and is refused if it has a line break anywhere. So of two saved names that look alike, either can only be renamed to one that looks different.
- A dialog that refuses a name as taken says that it's set aside if every other project that looks like it is.
- In a list that's read or pasted, any of Unicode's line breaks ends a name, even a bare CR, except as rule 8 says.
- `--add` skips blank lines and projects that are already there, and any other line that's refused makes it refuse the list. The folder's own answers.json, spare files and ranking.txt are refused as lists.

### Keys, dialogs and notices
- A key with Alt is never a command. In a dialog it can only edit the text. Esc and another key within 50 ms count as one such key.
- The Add dialog counts a name each time that it's refused, and doesn't count blank lines. It shows up to three rows of the latest.
- The Projects dialog searches only the names, and not the places or the words "set aside". After a rename the project is still selected, and the search is emptied if it would hide it.
- A reversal is refused even if the other answers imply the old order only through a tie or a project that's set aside. The Withdraw dialog says why.
- If a bug stops a change, the screen goes back to how it was and says so. The files follow within a second.
- A notice stays until the next one replaces it, as at an answer, or a dialog opens or closes. That goes for the notice of earlier runs' spare files too. `+` and `-` leave a notice there, even "No other question can help" once another can.
- The notice of earlier runs' spare files stops naming a file within a second of its going, and doesn't name it again if it comes back. Those files aren't read.

### Starting and leaving
- A second run on a folder that's in use is refused. It isn't once the folder has been replaced by a copy.
- An answers.json that's damaged, has unknown fields or has an answer that earlier ones already decide is refused, and left as it is.
- In deciding whether to start, a ranking.txt that's a link to a file in the folder counts as that file, since saving would replace it. Anything with the name of answers.json or of a spare file counts as one.
- The exit code is 0 after `q`, 130 after Ctrl-C, 2 for a wrong command line and 1 for any other failure.

### Files
- ranking.txt is written at the start of a run, just after each save of answers.json, and at `s`. A kill between the two saves leaves it one change behind until the next run.
- If the answers or the ranking can't be saved, or a run can't remove its spare file, a warning stays on the screen, it's tried each second, and leaving fails.
- During a run, an answers.json that's removed is written again within a second, and so is a ranking.txt that's removed or changed.
- If something else changes answers.json, the answers count as not saved until it's moved away, or this run's spare file is renamed to it.
- If a run's spare file is removed or changed from outside, it's no longer that run's, and the work goes to a spare file that's chosen afresh.
- ranking.txt isn't saved if a link makes it the same file as answers.json or a spare file. Nor is answers.json if a link makes it the same file as a spare one.
