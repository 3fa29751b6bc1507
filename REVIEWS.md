# Reviews

## 2027-01-06, of d4298f2
There are two bugs, both in saving. None was found in the puzzle, the hints, the lamps or the drafts.

### Bugs, worst first
**1. A save that's copied over the one in play is overwritten, with no warning.**
- Input: run `--seed 7 --save B`, type 2627 for night 1's star, and press q. Start
  `--seed 9 --save S`. In another terminal run `cp B S`, as one would to restore a backup. Press q.
- Right answer: S keeps B's bytes, standard error says that saving failed, and q exits with 1.
  NOTES.md says "If another file or another game's save takes its place, that is left alone, and
  saving fails." That is what happens with `mv` in place of `cp`.
- What it did: it said nothing, and exited with 0. S holds the seed 9 game, with the tray 2 5 7 7
  and no star. Laying a tile before q brings no warning either.

**2. If the save's folder goes away and is restored, the game refuses its own save, and all later
play is lost.**
- Input: make a folder d, run `--seed 7 --save d/S`, type 2 and wait a second. In another terminal
  run `mkdir e; cp d/S e/S; rm d/S; rmdir d`. Type 6, and the bottom row rightly warns. Run
  `mv e d`, type 27 for the star, and press q.
- Right answer: the next change is saved, the warning goes, and q exits with 0. NOTES.md says that
  the game tries again at each change and on leaving, and d/S is byte for byte what this game last
  saved. The game does accept that same copy if no move is made while the folder is away, and it
  accepts the folder if it was only renamed and renamed back.
- What it did: the warning stayed, and q exited with 1 and "your progress couldn't be saved in d/S:
  another save has taken its place." The next start had 2 · · · and no star.

### For the owner to decide
These follow NOTES.md, or a fair reading of it, but could hurt a player.
- **One u too many loses a tray and its draft for good.** With `--seed 7`, press t, type 12, and
  press k, u, u, u and b. There's no draft, there's no redo, and t now deals other tiles. The ticket
  says that undo doesn't drop a draft.
- **After t, b says that there's no draft.** This is the open question in NOTES.md. A k on the new
  tray also replaces the draft that was set aside: type 26, and press k, t, k, u and b, and neither
  draft is left.
- **A hinted melody can win the star when its tiles are dealt again.** With `--seed 9`, press h four
  times, which lays 2 7 5 7. Press t twice, and type 2757: "No hints: this night has its star."
  Two presses of t brought night 1's tiles back on 3 of 40 seeds.
- **Ctrl-Z doesn't save first.** Two tiles laid just before it were lost when the stopped game was
  killed outright two seconds later. Resuming it, or closing the terminal, lost nothing.
- **Moving the save away and back ends saving for that sitting,** if a move is made in between. The
  game writes a new file, and then takes the older one for another game's. It does warn.

### What was tried
All of it was on the built program, through a pseudo-terminal.
- About 67,000 random keys over all ten nights, with 1,500 restarts. After each, the screen was
  compared with a separate model of the echoes, clashes, traces, ticks, sleep, undo, drafts and lamps.
- 500 runs of hint after hint from those boards. All ended in sleep, and the slowest hint took 0.05 s.
- Saves that are empty, cut short, from before drafts, in use, behind hard, symbolic, dangling or
  looping links, or a folder, a pipe or a device. Saves deleted, cut or replaced during play.
- Four signals, 40 kills at random moments, Ctrl-Z, and closing the terminal with keys piled up.
- 30,000 changes on night 10: k took 0.01 s, and starting and quitting 0.12 s.
- Windows from 1×1 to 1000×300, pasted text, and q on the help page.

## 2027-01-06, of ce6bb68
A second look at the same code, where the review above didn't go. There's one more bug, also in
saving. The two above weren't tried again.

### Bug
**A save that can be read but not written doesn't open.**
- Input: run `--seed 7 --save R`, type 2, and press q. Run `chmod 444 R`, and start the game the same
  way. Root ignores file modes, so here the game was started without CAP_DAC_OVERRIDE,
  CAP_DAC_READ_SEARCH and CAP_FOWNER. Started that way, `cat R` still read the file.
- Right answer: the game opens on 2 · · ·, and the bottom row warns after the next move. NOTES.md
  says "A save that can be read but not written opens, and saving then fails."
- What it did: it didn't start, and exited with 1. R was unharmed. The save in the home folder does
  the same. It printed these two lines, the first of which is meant for a programmer:

      A change was denied, because its file or folder was opened only to read. Use io.Folder.open_to_edit, file_trees.walk_to_edit or the mode :manage. (said once an hour)
      round: can't open the save R: access is denied. Use --no-save to play without saving.

### For the owner to decide
- **Closing the terminal or SIGTERM can lose moves, if over five seconds of work is waiting.** With
  `--seed 7 --save S`, send 262, and 7 after 0.02 s. As soon as the star shows, send p and 1,000 t's
  in one write, and close the terminal. The next start had 2 6 2 · and no star, though NOTES.md says
  that nothing is lost. It depends on timing, and isn't counted as a bug because it takes a script:
  t held at 50 a second lost nothing, and the star was kept with 0.3 s before the burst.
- **q reports lost progress when there was none.** Open a save that has no room to grow, and press
  only q. It exits with 1 and "your progress couldn't be saved", though the save is up to date.
- **After a failed sync, a clean exit warns of lost writes.** Fail one sync, make another move, and
  press q. Everything is saved and it exits with 0, but it prints "A file failed to close as it was
  dropped, so its last writes may be lost. To handle that, call Disk.close."

### What was tried
All of it was on the built program, through a pseudo-terminal.
- Modes on the save and its folder, before and during play. Limits on the file's size, and by strace
  a full disk at each write, a failure at each sync, slow syncs and no locks. None damaged the save.
- About 30 odd names for the save, 15 values of HOME, a linked save there, and the options' edges.
- A second game started after the first one's save was deleted or replaced by a copy.
- About 4,000 saves with one byte changed and the checksum mended. Each was either refused in one
  line and left alone, or played on with no panic.
- Seven values of TERM, NO_COLOR, LANG=C, closed or redirected streams, six more signals, and about
  30 odd key sequences. A paste whose end never arrives swallows later keys, even q.
- Starting on 400 seeds, and 300 deals on each night. The slowest took 0.06 s and 0.04 s, and each
  tray had the right size and at most two of a number.
- The singing houses' faces and notes against the rows, on nights 4, 9 and 10.
