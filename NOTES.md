# Notes

## Rules that must always hold
1. Every house sings exactly my melody, moved by its own delay and pitch.
2. I'm shown every clash, and nothing that isn't one.
3. A clash points to the two tiles that cause it, even across the loop's end.
4. The street falls asleep exactly when every tile is used and no beat holds a clash.
5. Every tray that I'm offered has a working arrangement.
6. No move loses a tile or makes a new one, so I can never spoil a tray for good. Only asking for
   another tray, or undoing that, changes my tiles.
7. A hint never takes back a tile when one slide would let all my tiles stay, and never moves a
   marker when they can stay without it.
8. What a hint says is true, and names every marker that it moved.
9. Hint after hint ends in sleep, and takes back no more tiles than would have to go with the
   markers as they stood when it took the first.
10. Quitting and coming back changes nothing: the same keys give the same boards and lamps as if I
    had stayed.
11. A lamp never goes backward, and a helped tray never earns a star.
12. No save, however damaged, gives me a tray without a working arrangement, and the game never
    overwrites a file that it couldn't open.
13. k never changes the board, and one u undoes whatever b changed.
14. A draft on one night never changes another night.
15. The game never writes over a save that isn't its own, and never refuses one that is.
16. While saving works, no move that I've seen is lost by leaving, or after Ctrl-Z.
17. A good save that I can read opens, unless another game has it open.

## Other rules
- The puzzle sets each neighbor's pitch. No two houses start on one beat, but neighbors may join in
  any order.
- An empty beat is a rest, and clashes with nothing. Later trays have fewer tiles than beats.
- The nights need only get harder on the whole.
- q quits at once, without asking.
- A gap is the difference between two pitches. Charts repeat every 7 steps, and some nights have
  their own. The screen lists every gap that the night's houses can make.
- A tray holds at most two of any number.
- Any working arrangement wins, and not only the one that the tray was made from.
- Clashes are judged on the loop once every house has joined. The houses in the picture wait their
  turn, so they wince at a clash across the loop's end only from the second time round.
- On every night but 1, 2 and 5, the markers begin where no melody works, and the screen says so.
  On those three, no marker has to move.
- A marker hops over beats on which another house starts, and round the loop's end. Ada's is fixed.
- Laying a tile or a rest moves the cursor on. A number that's not in the tray is swapped with its
  next copy to the right. Backspace on an empty beat takes the tile before it.
- A ✓ under a tray tile means that it wouldn't clash at the cursor, not that it leads to an answer.
- A hint is free, comes within half a second, and makes the first of these moves that applies.
  1. If the laid tiles can all stay with the markers where they stand, it lays a tile.
  2. If moving one marker to a free beat lets them all stay, it makes that slide. Of several, it
     picks the house nearest the top, and then the earliest beat.
  3. If no melody works where the markers stand, it moves one to where the dealer's answer has it.
     A marker that's already there swaps with it, and a second line says so.
  4. It takes back a tile that can't stay.
- A hint that moves a marker says "No melody worked with those markers" if that's so, and otherwise
  "Your tiles can all stay if one marker slides". One that puts the street to sleep shows only the
  words for sleep.
- Undo covers every change to a night's board, including a hint, a new tray and going back to a
  draft.
- Each night has one draft. k keeps the melody and the markers as that, in place of any earlier one,
  gives u nothing to undo, and says "Draft kept. b brings it back."
- b puts the draft back, clashes and all, picks Ada, puts the cursor on beat 1 and says "Back to
  your draft." If the board already matches, it says the same, but moves nothing and gives u nothing
  to undo. With no draft, it moves nothing, and says "There's no draft to go back to. k keeps one."
- A draft belongs to the tray that it was kept on. On any other, even one with the same tiles, b
  says that there's none.
- A draft outlasts b, clearing, hints and undo. t sets it aside with its tray, and undoing t brings
  both back, unless k has replaced the draft since. Undoing the t that dealt the draft's own tray
  leaves no draft to go back to, since nothing brings that tray back.
- Neither k nor b counts as a hint. Their words last until the next move, and a street that's asleep
  shows only the words for sleep. The clash picked by Tab stays picked, unless b changes the board.
- Every night is open from the start, and is kept while another is visited. A street that's asleep
  wakes again if a move spoils it.
- Any key closes the help, even q, and makes no move. Ctrl-H counts as Backspace.
- A window under 80×24 shows only what it needs. The game takes no keys there, but q quits.
- A night's lamp shows its best result: • if its street has never slept, z if it has but only on
  helped trays, and ★ if it has on one that wasn't helped.
- A tray is helped once a hint makes a move on it, whatever is undone or cleared later. A tray dealt
  by t starts unhelped, and one that undo brings back is as helped as when it was left.
- The words for sleep have a third line, which says that the night has its star, or that a hint
  helped. A helped tray on a night that has its star gets none.
- On a street that's asleep, Enter goes to the next night whose lamp is •, round from 10 to 1. If
  there's none, the screen says that it was the last lamp.
- A save has the night that I left, the trays still to be dealt, and each night's tiles, melody,
  markers, cursor, picked house, lamp, draft and whole undo history. The singing, an open help page,
  the last move's words and the clash picked by Tab are forgotten. A save from before there were
  drafts opens with none.
- Leaving by q, Ctrl-C, SIGTERM or closing the terminal keeps every move that the screen has shown,
  however many keys are waiting. Those whose moves haven't been shown may be dropped, from the end.
- Ctrl-Z saves every move before it, and then stops the game, even if that save fails. A stopped
  game still keeps other games out of its save, and `fg` resumes it.
- Being killed outright loses at most the last second, and leaves a save that opens.
- After 5,000 changes, laying a tile takes under a tenth of a second, and starting under a second.
- The game won't start on a save that's empty, cut short, not a save, against the rules, unreadable,
  impossible to create or open in another game. It exits with 1, and one line on standard error
  names the file and the reason, and suggests `--no-save`.
- If a save fails during play, the bottom row says so until one works. The game tries again at each
  change, at Ctrl-Z and on leaving. If that last try fails, it says so on standard error, and q
  exits with 1.
- Leaving, or Ctrl-Z, tries a save even if nothing has changed, and reports a failure as usual.
- If that last try fails after Ctrl-C or a signal, the exit code is still the interruption's.
- A file is the game's own if it holds what the game last opened or succeeded in saving, however it
  got there and however many saves have failed since. So is the file that a failed save left.
- A save that's deleted during play is written again. Anything that's put in its place and isn't the
  game's own, even an earlier copy of the same game, is left alone, and saving fails.
- A save that can be read but not written opens, in one game at a time. Saving then fails, until
  the file is made writable. The warning comes with the first change, which `--night` may make.
- On a disk that has no locks, a second game can open the same save. Once one has saved a change,
  the other's saves fail. On a network disk, games that may only read a save can share it.
- A link that leads nowhere counts as a save that can't be created.
- With no HOME, the game won't start unless it's given `--save`, `--no-save` or `--seed`.
