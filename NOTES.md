# Notes

## Open questions about the spec
- Should Ctrl-K and Ctrl-L end a name in the Add dialog? In a paste that arrives as plain keys, a vertical tab or a form feed is the very same byte as one of those keys, so names that only it separates are joined, against rule 17. The mend would take away Ctrl-K's deleting to the end of the line, and make Ctrl-L's redraw enter half a name. For now they stay keys.

## Rules that must always hold
1. The ranking never contradicts an answer that still stands.
2. I'm never asked about a pair whose order follows from my earlier answers.
3. Withdrawing an answer removes exactly those conclusions that had no other support.
4. Everything that follows from my answers is concluded, and nothing else is.
5. A place is shown as settled only if no further answer could change it.
6. The questions go on until the top places are settled, and then they stop.
7. An answer that the screen has confirmed is in a file in my folder, however the program stops, unless the screen says that it isn't on the disk.
8. Nothing that I type or paste in the Add dialog changes an answer.
9. Unless the screen warns of a failed save, ranking.txt has the ranking that the screen shows.
10. A run never changes or removes a spare file that it didn't write.
11. Nothing that I do in the Projects dialog changes an answer, or what's known about any pair.
12. A project that's set aside never takes a place or appears in a question. The others' places are exactly those that all my standing answers allow among them.
13. Reversing an answer changes no other answer, no project, and not how many places I've asked for.
14. However the program stops, the next run has either the old answer or the reversed one, and never both or neither.
15. A run never keeps its work under the name of a spare file that was there when it started.
16. While my answers can't be saved, any window of at least 40 by 8 says where they are, or that they aren't on the disk.
17. Each name that I enter, or list for `--add`, becomes its own project unless I'm told otherwise. Two names are never joined.

## Other rules
- "Equal" is exact: if A equals B and B equals C, then A equals C, and whatever is above one is above all three.
- "The top ten" means which ten, and also their order. A tie at the last top place includes everyone tied, so it can have more than ten projects.
- A question is only ever about two projects that could both still take a top place.
- After a pair is postponed, questions about other projects come first, for as long as that pair is worth asking. Postponed pairs come back oldest first, and never if they've become implied or no longer matter.
- A postponement lasts until the pair's order is known. If a withdrawal opens that pair again, it's no longer postponed.
- A postponed pair with a project that's set aside holds back no other question, and keeps its turn for when that project returns.
- A withdrawn answer's order still holds if other answers imply it, and the screen says so. Otherwise it counts the pairs of remaining projects that are open again, which can be 0.
- An answer can't be reversed while my other answers imply it, even through a tie or a project that's set aside. Nothing changes, and the Withdraw dialog stays open, with its search and selection, and says why.
- A reversal ends only the postponements whose order is known once it's done.
- The count of projects, the ties and the limits of `+` and `-` take in only the remaining projects. The count of answers takes in all. Setting projects aside doesn't change how many places I've asked for.
- The Projects dialog searches only the names, and not the places or the words "set aside".
- The name of a project that's set aside stays taken. `--add` skips it, and the dialogs refuse it and say that it's set aside.
- A rename follows the rules for a new name, against every other project, and is refused if it has a line break anywhere. So if answers.json already has two names that look alike, either can only be renamed to one that looks different.
- After a rename the project is still selected, and the search is emptied if it would hide it.
- Unsettled projects are listed by the middle of their ranges. Two that are equal have the same range, and get `=` only once it's settled.
- Names that differ only in case or spacing are one project. Spacing is tidied, byte-order marks are dropped, and a name with control characters or direction marks is refused.
- A key with Alt is never a command. In a dialog it can only edit the text. Esc and another key within 50 ms count as one such key.
- Characters that can't be seen, such as a zero-width space, stay in a name, since some scripts need them. But they don't make a new name differ from another or from a blank, and a search ignores them. Such names that are already in answers.json are kept.
- In a list that's read or pasted, any of Unicode's line breaks ends a name, even a bare CR.
- The Add dialog counts a name each time that it's refused, and doesn't count blank lines. It shows up to three rows of the latest.
- `--add` skips blank lines and projects that are already there. If any other line is refused, nothing is added from any list. The folder's own answers.json, spare files and ranking.txt are refused as lists.
- In deciding whether to start, a ranking.txt that's a link to a file in the folder counts as that file, since saving would replace it. Anything with the name of answers.json or of a spare file counts as one.
- ranking.txt is written at the start of a run, just after each save of answers.json, and at `s`. A kill between the two saves leaves it one change behind until the next run. If it's removed or changed during a run, it's written again within a second.
- If ranking.txt can't be written, it's tried each second, and leaving fails. It isn't saved if a link makes it the same file as answers.json or a spare file.
- If the answers can't be saved, a warning stays on the screen and the save is tried each second. Meanwhile ranking.txt waits, unless I press `s`.
- If a run's spare file is removed or changed from outside, it's no longer that run's, and the work goes to the lowest number that's then free and wasn't taken when the run started.
- The notice of earlier runs' spare files stays until the next notice replaces it, as at an answer. It stops naming a file within a second of its going, and doesn't name it again if it comes back. They aren't read.
- If a run can't remove its spare file, the screen says so, it's tried each second, and leaving fails.
- If a bug stops a change, the screen goes back to how it was and says so. The files follow within a second.
- If answers.json is removed during a run, it's written again within a second. If something else changes it, that's noticed as soon. It's left as it is, and the answers count as not saved until it's moved away, or this run's spare file is renamed to it. Nor are they saved if a link makes it the same file as a spare one.
- A second run on a folder that's in use is refused.
- An answers.json that's damaged, has unknown fields or has an answer that earlier ones already decide is refused, and left as it is.
- The exit code is 0 after `q`, 130 after Ctrl-C, 2 for a wrong command line and 1 for any other failure.
