# Notes

## Open questions
SPEC.md is a short brief, so these were decided without the owner.
- **Who sets a neighbor's pitch?** The puzzle does. The brief only lets the player slide markers.
- **Can two houses start on the same beat?** No. They would sing in step, which isn't a round.
  Neighbors may join in any order, though.
- **Is an empty beat allowed?** Yes, it's a rest, and clashes with nothing. Later trays have fewer
  tiles than the loop has beats.
- **Should a hint always save the laid tiles if moving markers could?** It doesn't. If any melody
  works where the markers stand, it takes tiles back, even when one slide would have won. It also
  never looks for two slides that would save them. Doing so would move markers that needn't move.
- **Should each night be harder than the last?** They get harder on the whole, but by the game's own
  measure nights 3 to 6 are about level, and night 9 is easier than night 8.
- **Should a sitting be saved?** It isn't, and q quits at once, without asking.

## Rules that must always hold
1. Every house sings exactly my melody, moved by its own delay and pitch.
2. I'm shown every clash, and nothing that isn't one.
3. A clash points to the two tiles that cause it, even across the loop's end.
4. The street falls asleep exactly when every tile is used and no beat holds a clash.
5. Every tray that I'm offered has a working arrangement.
6. No move loses a tile or makes a new one, so I can never spoil a tray for good. Only asking for
   another tray, or undoing that, changes my tiles.

## Other rules
- A gap is the difference between two pitches. Charts repeat every 7 steps, and some nights have
  their own. The screen lists every gap that the night's houses can make.
- A tray holds at most two of any number.
- Any working arrangement wins, and not only the one that the tray was made from.
- Clashes are judged on the loop once every house has joined. The houses in the picture wait their
  turn, so they wince at a clash across the loop's end only from the second time round.
- On every night but 1, 2 and 5, the markers begin where no melody works, and the screen says so.
  On those three, no marker has to move.
- A marker hops over beats on which another house starts, and round the loop's end. Ada's is fixed.
- Laying a tile or a rest moves the cursor on. A number that's not in the tray is swapped with its
  next copy to the right. Backspace on an empty beat takes the tile before it.
- A ✓ under a tray tile means that it wouldn't clash at the cursor, not that it leads to an answer.
- A hint makes one move. It moves a marker only if no melody works where they stand. It then picks a
  slide that lets every laid tile stay, or else steps toward the dealer's answer, which may swap two
  markers and names only one. Otherwise it takes back a tile that can't stay, or lays one. Hints are
  free.
- Undo covers every change to a night's board, including a hint and a new tray.
- Every night is open from the start, and is kept while another is visited. A street that's asleep
  wakes again if a move spoils it.
- Any key closes the help, even q, and makes no move. Ctrl-H counts as Backspace.
- A window under 80×24 shows only what it needs. The game takes no keys there, but q quits.
