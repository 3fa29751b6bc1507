# A Round Down the Street

A silent musical tile puzzle for the terminal. Ada starts a looping lullaby, and each neighbor joins
a few beats later, sometimes at a higher pitch. Lay the tiles in the melody and slide the neighbors'
markers until every tile is used and no beat holds a clash, and the street falls asleep. There are
ten nights, with new trays in each new game.

```
    beat       1    2    3    4    5    6
              ▼A────────────────────────B─
  > Ada      [ 1 ]  3    ·    ·    ·    5
              ┄┄┄┄┄▼A─────────────────────
    Bo         5  ( 1!)  3    ·    ·    ·
              ┄┄┄┄┄┄B┄┄┄▼─────────────────
    Cleo +2    ·    7! ( 3 )  5    ·    ·
                    ×
```
Here Bo's 1 clashes with Cleo's 7. The letters trace them to the melody's first tile and its last,
which Cleo has raised by 2 and carried round the loop's end.

## Running it
It needs a UTF-8 terminal of at least 80×24, and can be played without color.

    stet build
    tmp/main
    tmp/main --night 4 --seed 7    # start on night 4, with the same trays each time and no save

| Key | What it does |
|-|-|
| 1 to 7 | Lays that tile, or swaps it in if it's already laid |
| Space, Backspace | Leaves a rest, takes a tile back |
| ↑ ↓ | Picks a house |
| ← → | Moves along the melody, or slides a neighbor's marker |
| Tab | Traces the next clash to its two tiles |
| u, h, c | Undoes, gives a hint, clears the melody |
| k, b | Keeps the melody and the markers as a draft, goes back to it |
| n, p, t | Next night, previous night, another tray for tonight |
| Enter | Walks on to the next • lamp, once the street is asleep |
| ?, q | Shows the rules, quits |

A hint keeps the tiles that you've laid if it can, even if a marker has to slide for that. It looks
for one slide, and never for two, so it may take back a tile that two slides would have saved.

Each night has one draft, which is saved with the game. Going back to it isn't a hint, and one u
undoes it. A draft belongs to its tray, so after t there's none to go back to until you undo that.
Undoing a t discards the tray that it dealt for good, along with any draft kept on it.

Each night's lamp, at the top of the screen, shows your best result there: `•` if its street has
never slept, `z` if it has but only on trays that a hint helped, and `★` if it has with no hint.
Undoing a hint doesn't take the help back, so press t for another tray to try for the star.

## Your save
The game saves itself to `.a-round-down-the-street` in your home folder, and you come back to the
night that you left. **To start over, quit the game and delete that file.**

| Option | What it does |
|-|-|
| `--save FILE` | Keeps the game in FILE instead. If that doesn't exist, a new game begins |
| `--no-save` | Reads and writes nothing |
| `--seed N` | Chooses a new game's trays, and is ignored when a save is resumed. Without `--save`, nothing is read or written |
| `--night N` | Starts on that night |

The game won't start on a save that's damaged, can't be read or created, or is open in another game.
It says why, and leaves the file as it is. If saving fails during play, the bottom row says so.
A read-only save opens, but nothing is saved until you make it writable. Leaving, or stopping the
game with Ctrl-Z, saves every move that you've seen.

If you put another save in its place during play, even an earlier copy of the same game, the game
leaves that alone and saving fails. Delete that file, or put back what the game last saved, and your
next change is saved. The game can miss a copy that lands in the very moment of saving, and write
over it, so it's safest to quit before you restore a backup. On a disk that has no file locks, it
can't tell that another game has the save open, and the same limit goes for that game's saves.

## What's proved
The proofs stop at the game's state, so they don't cover keys, the screen and its words, or the disk.
Where a rule says what a move does, it's only tested that the right command makes that move. The
proofs take the charts as given, and don't say that the game never hangs or crashes.

**The round**
- Every house's notes are exactly the melody, moved by its own delay and pitch.
- The game finds every pair of notes whose gap the chart calls sour, once each, and nothing else.
  Each clash names the two different tiles that cause it, even across the loop's end.
- A street counts as asleep exactly when every tile is used and no beat holds a clash.
- A tile counts as fitting exactly when it and its echoes are a sweet gap from every note they meet.

**Trays.** The game checks these on every deal, and it's proved that no deal can skip the checks.
- Every tray has a working arrangement.
- On a night whose markers have to move, no melody works where they begin. On other nights, one does.
- Another tray never has the same tiles as the one that it replaces. It may repeat an earlier one.

**Moves**
- No move loses a tile or makes one. A night's tiles change only when you ask for another tray, or
  undo that.
- Undo goes back exactly one change to the board.
- Laying a tile changes only its beat, or swaps that beat with one that held the same number.
- A slide moves just that marker, to the nearest free beat in its direction.
- The cursor and the picked house stay on the board.

**Drafts**
- Keeping a draft moves nothing, and gives undo nothing to do.
- Going back puts the whole board as it was kept, picks Ada and puts the cursor on beat 1. One undo
  restores the board, the picked house and the cursor. If there's no draft, or the board already
  matches it, nothing moves and there's nothing to undo.
- As long as you stay on its tray, a draft changes only when you keep another.
- A new tray starts with no draft, and undoing the deal at once brings the old tray's draft back.
- Neither keeping nor going back counts as a hint.

**Hints**
- There's a hint exactly when the street is awake, and it's the first of these that applies.
  1. If your tiles can all stay with the markers where they stand, it lays a tile from the tray on
     an empty beat, and the melody can still be finished.
  2. If moving one marker to a free beat lets them all stay, it makes that slide. Of several, it
     picks the house nearest the top, and then the earliest beat.
  3. If no melody works where the markers stand, it moves a marker.
  4. It finds a working melody that moves the fewest of your tiles, and takes back one of those.
- The reason that a hint gives for moving a marker is true.
- A hint makes the move that it reports, and no other. If two markers change places, it reports both.

**Nights and lamps**
- Each tray is dealt for its own night's street.
- What you do on one night never changes another night's board, draft or lamp.
- A tray is helped from a hint's first move on it, whatever you undo or clear. A new tray starts
  unhelped, even if you've had hints on the same tiles before. One that undo brings back is as
  helped as when you left it.
- A lamp never goes backward. It changes only when its street is asleep, and becomes a star exactly
  if that tray wasn't helped.
- Walking on does nothing on a street that's awake. Otherwise it goes to the next night whose lamp
  is `•`, if there is one.

**Coming back**
- Whatever a save holds, each board that's taken from it, even under undo, has a working arrangement
  and its own night's street. That is checked at every start, and it's proved that no board can skip
  the check.
- A game that resumes is the one that was saved: the same night and trays to come, and each night's
  board, cursor, picked house, record of help, lamp, draft and undo history.
- Each night's part of a save reads back as it was written. That the whole save does, and that the
  game accepts a good one, is only tested.
- The game's record of what it last saved changes only when a save works, and is then what it was
  asked to save. Telling its own file from another by that record is only tested.

## What's only tested
- Which command each key gives, and what that does beyond the rules above, such as which beat it
  works on and where the cursor goes.
- That the screen shows all this faithfully. On all ten nights, tests read back the notes, markers,
  cursor, ×, letters, tray, ticks, chart and the words that explain a clash, and compare them with
  their own working of the rules. They also check that the tiles, the clashes and the chart keep
  their colors. Other colors aren't tested.
- Which gaps each chart has, which nights ask for markers that have to move, and a tray's size.
- That dealing finishes, that the keys can reach the answer, and that night 10 is much harder than
  night 2. The nights between don't rise steadily.
- That hint after hint ends in sleep, and takes back no more tiles than would have to go with the
  markers as they stood when it took the first.
- That a hint's words on the screen give its reason, and name each marker or tile that it moved.
- That the game takes no keys in a window that's too small, and that any key closes the help.
- That the screen shows the lamps, the words for sleep, and the words for k and b.
- That a draft stays out of reach during play on other trays, even one with the same tiles, and is
  still there when undo comes back to its own. Tests compare that with a plain model.
- That a save from before there were drafts still opens.
- That the same keys give the same boards and lamps after coming back, and t the same trays.
- All that's done with the file: which one is used, when it's saved, what's refused, and that one
  which can't be opened is left alone. Tests run several games at once, and try signals, kills, a
  full or failing disk and power cuts.
- That the game writes over a save exactly when it's its own. Tests draw runs of saves, failures,
  copies and deletions, and compare them with a plain model.
- That leaving keeps the moves that you've seen with thousands of keys waiting, and that Ctrl-Z
  saves first.
- That a read-only save opens, in one game at a time. Read-only disks, network disks and those with
  no locks are only simulated.
- That after 5,000 changes, starting takes under a second, and laying a tile, k or b under a
  tenth of one. Here they take about 0.02 s and 0.003 s.

A hint's speed is only measured by hand. On 48,000 boards of night 10, the slowest took 0.13 s.
