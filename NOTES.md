# Notes

## Rules that must always hold
1. Every house sings exactly my melody, moved by its own delay and pitch.
2. I'm shown every clash, and nothing that isn't one. Each points to the two tiles that cause it,
   even across the loop's end.
3. The street falls asleep exactly when every tile is used and no beat holds a clash.
4. Every tray that I'm offered has a working arrangement, even from a save, however damaged.
5. No move loses a tile or makes a new one, so I can never spoil a tray for good. Only asking for
   another tray, or undoing that, changes my tiles.
6. A hint never takes back a tile when one slide would let all my tiles stay, and never moves a
   marker when they can stay without it. What it says is true, and names every marker that it moved.
7. Hint after hint ends in sleep, and takes back no more tiles than would have to go with the
   markers as they stood when it took the first.
8. A lamp never goes backward, and a helped tray never earns a star.
9. k never changes the board, one u undoes whatever b changed, and a draft on one night never
   changes another night.
10. Quitting and coming back changes nothing: the same keys give the same boards and lamps as if I
    had stayed.
11. While saving works, no move that I've seen is lost by q, Ctrl-C, SIGTERM or closing the
    terminal, or after Ctrl-Z, however many keys are waiting.
12. A good save that I can read opens, unless another game has it open.
13. The game never writes over a file that it couldn't open or that isn't its own, and never refuses
    a save that is its own.

## Other rules

### The puzzle
- The puzzle sets each neighbor's pitch. No two houses start on one beat, but neighbors may join in
  any order. A marker hops over beats on which another house starts, and round the loop's end. Ada's
  is fixed.
- Charts repeat every 7 steps, and some nights have their own. The screen lists every gap that the
  night's houses can make.
- A tray holds at most two of any number. t never deals the tiles that it replaces, but may repeat
  an earlier tray.
- On every night but 1, 2 and 5, the markers begin where no melody works, and the screen says so.
  On those three, no marker has to move.
- Clashes are judged on the loop once every house has joined. The houses in the picture wait their
  turn, so they wince at a clash across the loop's end only from the second time round.

### Keys
- Laying a tile or a rest moves the cursor on. A number that's not in the tray is swapped with its
  next copy to the right. Backspace, or Ctrl-H, on an empty beat takes the tile before it.
- Any key closes the help, even q, and makes no move.
- A window under 80×24 shows only what it needs. The game takes no keys there, but q quits.

### Hints and drafts
- A hint is free, comes within half a second, and makes the first of these moves that applies.
  1. If the laid tiles can all stay with the markers where they stand, it lays a tile.
  2. If moving one marker to a free beat lets them all stay, it makes that slide. Of several, it
     picks the house nearest the top, and then the earliest beat.
  3. If no melody works where the markers stand, it moves one to where the dealer's answer has it.
     A marker that's already there swaps with it, and a second line says so.
  4. It takes back a tile that a working melody moves, choosing a melody that moves the fewest.

  One that moves a marker says "No melody worked with those markers" if that's so, and otherwise
  "Your tiles can all stay if one marker slides".
- k replaces the night's draft, even one that t has set aside, gives u nothing to undo, and says
  "Draft kept. b brings it back." A draft outlasts b, clearing, hints and undo, and never fits
  another tray, even one with the same tiles.
- b puts the draft back, clashes and all, picks Ada, puts the cursor on beat 1 and says "Back to
  your draft." If the board already matches, it says the same, but moves nothing and gives u nothing
  to undo. With no draft, it moves nothing, and says "There's no draft to go back to. k keeps one."
- The words of k and b last until the next move. The clash picked by Tab stays picked through them,
  unless b changes the board.

### Sleep and lamps
- A tray is helped once a hint makes a move on it, whatever is undone or cleared later. A tray dealt
  by t starts unhelped, and one that undo brings back is as helped as when it was left.
- A street that's asleep shows only the words for sleep, even after a hint, k or b, and wakes again
  if a move spoils it. Their third line says that the night has its star, or that a hint helped. A
  helped tray on a night that has its star gets none.
- Enter looks for the next • lamp round from night 10 to night 1. If there's none, the screen says
  that it was the last lamp.

### Saving
- A save has the trays still to be dealt, and each night's tiles, melody, markers, cursor, picked
  house, lamp, draft and whole undo history. The singing, an open help page, the last move's words
  and the clash picked by Tab are forgotten. A save from before there were drafts opens with none.
- On leaving, keys whose moves haven't been shown may be dropped, from the end. Being killed
  outright loses at most the last second, and leaves a save that opens.
- Ctrl-Z saves every move before it, and then stops the game, even if that save fails. A stopped
  game still keeps other games out of its save, and `fg` resumes it.
- A save is tried at each change, which `--night` may make, and at Ctrl-Z and on leaving even if
  nothing has changed. If one fails, the warning stays until one works. If the last one fails,
  standard error says so, and q exits with 1, while Ctrl-C or a signal keeps its own exit code.
- When the game refuses a save, it exits with 1, and one line on standard error names the file and
  the reason, and suggests `--no-save`. A file that's empty, cut short, not a save or against the
  rules counts as damaged, and a link that leads nowhere as a save that can't be created.
- With no HOME, the game won't start unless it's given `--save`, `--no-save` or `--seed`.
- A file is the game's own if it holds what the game last opened or succeeded in saving, however it
  got there and however many saves have failed since. So is the file that a failed save left. A save
  that's deleted during play is written again.
- Even a read-only save is open in one game at a time, except on a network disk, where games that
  may only read it can share it. If two games share a save on a disk that has no locks, then once
  one has saved a change, the other's saves fail.
- After 5,000 changes, laying a tile takes under a tenth of a second, and starting under a second.
