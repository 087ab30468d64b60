# Reviews

## 2027-01-06, at 7cefb0b
I found one bug, a small one, in the warnings. I found none in the ranking, the questions or the reversals.

### Bug: a short window cuts off the part of the warning that says where the answers are
- **Input.** In a window of 80 columns and 15 rows, such as an editor's terminal panel, start a new folder `p` with Search, Billing, Export and Dark mode. Press `1`, run `mv p old` from outside, and press `2`.
- **Right answer.** The screen says that the answers aren't on the disk. Rule 7 in NOTES.md allows a confirmed answer to be in no file only if it says that, and README.md promises it too.
- **What it did.** It confirmed `Dark mode > Export` and drew the ranking and the key help, but the whole warning was `Not saved: "p": no such file or folder …`. After I closed the window, that answer was in no file.
- **The spare file's name is cut off too.** At 80 by 16, press `1`, change "Export" to "Exports" in answers.json, and press `2`. README.md says that the warning names the spare file, but answers-unsaved-1.json is nowhere on the screen. So in a short window, work that's safe and work that's about to be lost both show just "Not saved" and a reason. With 17 rows or more, both warnings had their second part.

### For the owner to decide
I saw each of these, and the worst is first. README.md or NOTES.md allows all but the last.
1. **Bringing back an earlier run's spare file during a run can lose it.** Press `1`, edit answers.json, and press `2`, `1` and `q`. The next run says "An earlier run left unsaved work in answers-unsaved-1.json." Rename that to answers.json, as README.md says, without quitting. The screen still has one answer, and says that answers.json "has to be moved away first" and "Your work is kept in answers-unsaved-1.json". That name now holds the one answer, and not the three. Rename it again, as the warning suggests, and two answers are gone for good, with exit code 0. Nothing tells me to quit first. Should it, or should the run load that file?
2. **ranking.txt can be left contradicting a standing answer.** Press `1`, edit answers.json, and press `w`, Ctrl-R and `q`. The spare file has Billing > Search, and ranking.txt still has Search above Billing. The error speaks only of the answers. A SIGKILL between the two saves does the same until the next run (9 of 20 kills during a flood of reversals).
3. **An outside change to answers.json during a save is overwritten with no warning.** That took a flood of keys (6 of 20 tries), so it's unlikely by hand.
4. **A project that's added by mistake can't be removed,** only set aside, and ranking.txt then lists it. Rename Search and repeat the first command, with its `--add`, and Search comes back as a fifth project. `--add` with another folder's ranking.txt adds every line, even the heading.
5. **A ranking.txt of my own is replaced with no warning,** as when I first run `tmp/main .` in a folder that already has one. It's gone before I press a key.
6. **A second run isn't refused once the folder has been replaced by a copy,** though NOTES.md says that a folder in use is refused. Nothing was lost: the run that answered second warned, and used a spare file.

### What I tried
All of it was on the built program, in a terminal.
- 14,400 random actions against a separate model, on lists that began with 4 to 60 projects, with a restart after every 60. They took in answers, ties, postponing, adding, renaming, setting aside, `+`, `-`, and withdrawing or reversing after a search. The saved work and the places always agreed.
- answers.json cut short, empty, with CR LF, or with unknown or repeated fields. Links for the folder and both files, a pipe as ranking.txt or as the list, and the folder moved, removed or replaced during a run. Two runs at once, and kills during reversals, which always left exactly one answer.
- Names with over 100,000 different characters, one of 200,000 bytes, and names that look like answers or headings. A paste of 2,000 lines, one that stalls, and one on the main screen. The largest `--top`, a click, and windows from 8 rows up.
- Size. With 1,000 projects and 8,663 answers, a reversal takes 0.3 s. With 3,000 in one chain, it takes 3 s. Postponing all 1,770 pairs of sixty projects takes about 6 ms a key.
