# Reviews

## 2027-01-06, at 7cefb0b
I found one bug, a small one, in the warnings. I found none in the ranking, the questions or the reversals.

### Bug: a short window cuts off the part of the warning that says where the answers are
- **Input.** In a window of 80 columns and 15 rows, such as an editor's terminal panel, start a new folder `p` with Search, Billing, Export and Dark mode. Press `1`, run `mv p old` from outside, and press `2`.
- **Right answer.** The screen says that the answers aren't on the disk. Rule 7 in NOTES.md allows a confirmed answer to be in no file only if it says that, and README.md promises it too.
- **What it did.** It confirmed `Dark mode > Export` and drew the ranking and the key help, but the whole warning was `Not saved: "p": no such file or folder …`. After I closed the window, that answer was in no file.
- **The spare file's name is cut off too.** At 80 by 16, press `1`, change "Export" to "Exports" in answers.json, and press `2`. README.md says that the warning names the spare file, but answers-unsaved-1.json is nowhere on the screen. So in a short window, work that's safe and work that's about to be lost both show just "Not saved" and a reason. With 17 rows or more, both warnings had their second part.

### For the owner to decide
I saw each of these, and the worst is first. README.md or NOTES.md allows all but the last.
1. **Bringing back an earlier run's spare file during a run can lose it.** Press `1`, edit answers.json, and press `2`, `1` and `q`. The next run says "An earlier run left unsaved work in answers-unsaved-1.json." Rename that to answers.json, as README.md says, without quitting. The screen still has one answer, and says that answers.json "has to be moved away first" and "Your work is kept in answers-unsaved-1.json". That name now holds the one answer, and not the three. Rename it again, as the warning suggests, and two answers are gone for good, with exit code 0. Nothing tells me to quit first. Should it, or should the run load that file?
2. **ranking.txt can be left contradicting a standing answer.** Press `1`, edit answers.json, and press `w`, Ctrl-R and `q`. The spare file has Billing > Search, and ranking.txt still has Search above Billing. The error speaks only of the answers. A SIGKILL between the two saves does the same until the next run (9 of 20 kills during a flood of reversals).
3. **An outside change to answers.json during a save is overwritten with no warning.** That took a flood of keys (6 of 20 tries), so it's unlikely by hand.
4. **A project that's added by mistake can't be removed,** only set aside, and ranking.txt then lists it. Rename Search and repeat the first command, with its `--add`, and Search comes back as a fifth project. `--add` with another folder's ranking.txt adds every line, even the heading.
5. **A ranking.txt of my own is replaced with no warning,** as when I first run `tmp/main .` in a folder that already has one. It's gone before I press a key.
6. **A second run isn't refused once the folder has been replaced by a copy,** though NOTES.md says that a folder in use is refused. Nothing was lost: the run that answered second warned, and used a spare file.

### What I tried
All of it was on the built program, in a terminal.
- 14,400 random actions against a separate model, on lists that began with 4 to 60 projects, with a restart after every 60. They took in answers, ties, postponing, adding, renaming, setting aside, `+`, `-`, and withdrawing or reversing after a search. The saved work and the places always agreed.
- answers.json cut short, empty, with CR LF, or with unknown or repeated fields. Links for the folder and both files, a pipe as ranking.txt or as the list, and the folder moved, removed or replaced during a run. Two runs at once, and kills during reversals, which always left exactly one answer.
- Names with over 100,000 different characters, one of 200,000 bytes, and names that look like answers or headings. A paste of 2,000 lines, one that stalls, and one on the main screen. The largest `--top`, a click, and windows from 8 rows up.
- Size. With 1,000 projects and 8,663 answers, a reversal takes 0.3 s. With 3,000 in one chain, it takes 3 s. Postponing all 1,770 pairs of sixty projects takes about 6 ms a key.

## 2027-01-06, at 81561c8
I looked where the review above didn't, and found four bugs. The first two leave projects out of the ranking, and the others are small ones in the notices. None loses or changes an answer. Unless it says otherwise, each case starts in a new folder with Search, Billing, Export and Dark mode, at 80 by 24.

### Bug 1: in a paste that arrives as plain keys, a repeated name swallows the next one
- **Input.** Press `a`, and paste the four lines Alpha, Search, Beta and Gamma, each with its line break, by tmux's `paste-buffer` without `-p`. That sends plain keys, as a terminal without bracketed paste does.
- **Right answer.** Alpha, Beta and Gamma are added, and Search isn't. NOTES.md says that in a pasted list any line break ends a name, and an earlier ticket counted this kind of paste.
- **What it did.** It added and saved Alpha, `SearchBeta` and Gamma. There's no Beta, and the dialog ends with just "Added Gamma." A longer version of a list that's already in is a likely thing to paste.

### Bug 2: with two `--add` lists, the first is ignored without a word
- **Input.** In a new folder, run `tmp/main p --add a.txt --add b.txt`, where a.txt has Search and Billing, and b.txt has Export and Dark mode.
- **Right answer.** Four projects, since `--help` says that `--add` adds the projects in its list. Or else a refusal with exit code 2, as for any wrong command line.
- **What it did.** It said "Added 2 projects.", listed only Export and Dark mode, and exited with 0 at `q`. A first list that doesn't exist goes unnoticed too.

### Bug 3: opening a dialog wipes the notice of an earlier run's unsaved work
- **Input.** Press `1`, edit answers.json, and press `2`, `1` and `q`. Start again, so that the screen says "An earlier run left unsaved work in answers-unsaved-1.json." Press `w` to see which answers there are, and then Esc.
- **Right answer.** The notice is still there. NOTES.md says that it "stays until the next notice replaces it", and there has been none.
- **What it did.** The line is blank. Nothing on the screen, or at `q`, mentions the file that has the two missing answers.

### Bug 4: "No other question can help" stays under a different question
- **Input.** Start with `--top 1`, and press `1`, `2`, `p` and `+`.
- **Right answer.** That notice goes, since it was about Search or Dark mode, and the question is now Billing or Export.
- **What it did.** Under Billing or Export, it says "No other question can help until this one is answered." That's false: `p` then asks Search or Export.

### For the owner to decide
I saw each of these, and the worst is first.
1. **`u` is labelled "undo", but after a mistaken withdrawal it takes a second answer.** Press `1`, `2`, `1`, `w`, `↓`, `↓` and Enter, which withdraws Search > Billing. `u` then withdraws Search > Dark mode too, and no key brings either back. README.md describes `u` correctly, but the screen's word invites this.
2. **Typing an answer exactly can select another.** With Project 1, Project 2, Project 11 and Project 12, press `1`, `1` and `w`, and type "Project 1 > Project 2". Project 11 > Project 12 is selected, and Ctrl-R reverses it. With sixty such names, an exact match was the last of 13. Should it come first?
3. **"Esc done" in the Add dialog drops a pasted list.** Paste a list and press Esc without Enter. Nothing is added, and nothing says so.
4. **A spare file isn't as private as answers.json.** After `chmod 600 p/answers.json`, the spare file has the same answers with mode 644.
5. **Postponing costs many extra answers.** A top ten of sixty that takes 102 answers took 147 when a tenth of the questions were postponed at random, and 205 after 100 postponements at the start.

### What I tried
All of it was on the built program, in tmux or a pseudo-terminal. These showed no other bug.
- The number of questions for sixty projects, in eight orders, among them sorted, reversed, three tiers and all equal. I added them at once or in batches between answers, and it took at most 215 for the top ten, and 325 for all sixty. Settling again after each of 40 withdrawals took at most 4.
- Real write failures, by a limit on file size. The warning showed on the main screen and in the Add, Withdraw and Projects dialogs, and the save caught up when the limit was lifted. Otherwise the answers were printed at `q`, Ctrl-C, SIGTERM, SIGINT and SIGHUP.
- 60 runs of 150 random keys, clicks and pastes, each sent one at a time and again in one burst. The files were always the same. Also 33 odd key codes, on the main screen and in the Add dialog.
- Ctrl-Z, with a second run and a resize before `fg`. Windows of 30 and 40 columns, and names as long as a sentence. The first review's bug has a relative: at 14 rows, starting with `--add` cuts off the notice of an earlier run's spare file.
- Lists in Latin-1 or UTF-16, which are refused, and from `<(…)`. Redirected input and output, and an empty folder name. Piping a list to `--add /dev/stdin` fails with "can't use the terminal".
- 2,000 postponements among 300 projects, at up to 15 ms a key, and 2,000 saves in one run, with no growth in open files or memory.

I didn't try real permission failures, since I could only run as root.
