# A Round Down the Street

This is a silent musical tile puzzle for the terminal. Ada starts a looping lullaby, and each
neighbor sings the same melody a few beats later, sometimes at a higher pitch. Your job is to write
a melody that agrees with its own echoes, so that the street falls asleep. There are ten nights,
which get harder on the whole, and each new game deals new trays of tiles.

## Your first night
You need Stet to build the game, and a UTF-8 terminal of at least 80×24 to play it. It can be played
without color. These commands start a practice game, which isn't saved:

    stet build
    tmp/main --seed 7

The tray holds the tiles 2, 2, 6 and 7. Type `67`, and this is what you see under the houses:

```
    beat     ♪ 1    2    3    4
              ▼B────A───────────
  > Ada        6    7! [ · ]  ·
              ┄┄┄┄┄▼B───────────
    Bo         ·    6!   7  ( · )
                    ×
    tray       2   2                          sweet gaps 0   2   4 5
    fits [ ]   ✓   ✓                          sour gaps    1   3     6

  Clash 1 of 1, on beat 2: 7 against 6 is a gap of 1.
  A Ada sings the 7 from beat 2.
  B Bo sings the 6 from beat 1.
```

The ♪ moves along as the street sings. Bo joins at his marker, the ▼, so he sings your 6 while Ada
sings your 7. The gap between those pitches is 1, which the chart calls sour, so the two notes
clash. The letters A and B trace them back to your tiles.

Press `c` to clear the melody, and type `2627`. The street falls asleep, and the night wins its
star. Press Enter to walk on, or `q` to quit. To play a game that's saved, run `tmp/main` by itself.

## How to play
Lay the tiles and slide the neighbors' markers until every tile is used and no beat holds a clash.
Any arrangement that does so wins. An empty beat is a rest, which clashes with nothing, and later
trays have fewer tiles than beats. A ✓ means that a tile wouldn't clash at the cursor, but not that
it leads to an answer. You can visit the nights in any order, and each is kept as you left it.

| Key | What it does |
|-|-|
| 1 to 7 | Lays that tile, or swaps it in if it's already laid |
| Space, Backspace | Leaves a rest, takes a tile back |
| ↑ ↓ | Picks a house |
| ← → | Moves along the melody, or slides a neighbor's marker |
| Tab | Traces the next clash to its two tiles |
| u | Undoes the last change to the board, even a hint or a new tray |
| h, c | Gives a hint, clears the melody |
| k, b | Keeps the melody and the markers as a draft, goes back to it |
| n, p, t | Goes to the next night, goes to the previous one, deals another tray for tonight |
| Enter | Walks on to the next • lamp, once the street is asleep |
| ?, q | Shows the rules, quits without asking |

A hint makes one move for you. It keeps the tiles that you've laid if it can, even if a marker has
to slide for that. It never looks for two slides, so it may take back a tile that two would save.

Each night has one draft. Using it isn't a hint, and one u undoes going back to it. A draft belongs
to its tray, so after t there's none to go back to until you undo that. Undoing a t discards the
tray that it dealt for good, along with any draft kept on it.

Each night's lamp, at the top of the screen, shows your best result there: `•` if its street has
never slept, `z` if it has but only on trays that a hint helped, and `★` if it has with no hint.
Undoing a hint doesn't take the help back, so press t for another tray to try for the star.

If you paste text and the end of the paste never arrives from the terminal, the game swallows the
keys that follow, even q.

## Your save
The game saves itself to `.a-round-down-the-street` in your home folder, and you come back to the
night that you left. **To start over, quit the game and delete that file.**

| Option | What it does |
|-|-|
| `--save FILE` | Keeps the game in FILE instead. If that doesn't exist, a new game begins |
| `--no-save` | Reads and writes nothing |
| `--seed N` | Chooses a new game's trays, and is ignored when a save is resumed. Without `--save`, nothing is read or written |
| `--night N` | Starts on that night |

The game won't start on a save that's damaged, can't be read or created, or is open in another game.
It says why, and leaves the file as it is. If saving fails during play, the bottom row says so.
A read-only save opens, but nothing is saved until you make it writable. Leaving, or stopping the
game with Ctrl-Z, saves every move that you've seen.

If you put another save in its place during play, even an earlier copy of the same game, the game
leaves that alone and saving fails. Delete that file, or put back what the game last saved, and your
next change is saved. The game can miss a copy that lands in the very moment of saving, and write
over it, so it's safest to quit before you restore a backup. On a disk that has no file locks, it
can't tell that another game has the save open, and the same limit goes for that game's saves.

## What's proved
`stet prove` proves these rules of the game's state, and `stet prove --list-claims` gives them in
full. The proofs take the charts as given, and don't say that the game never hangs or crashes.

- Every house sings exactly the melody, moved by its own delay and pitch. The game finds every clash
  and nothing else, and traces each to its two tiles, even across the loop's end. A street is asleep
  exactly when every tile is used and no beat holds a clash.
- Every tray, whether it's dealt or resumed, has a working arrangement. The game checks that each
  time, and it's proved that no tray can skip the check.
- No move loses a tile or makes one, and undo goes back exactly one change to the board. What you do
  on one night never changes another.
- Keeping a draft moves nothing. Going back restores the board as it was kept, and one undo takes
  that back. A new tray starts with no draft.
- There's a hint exactly when the street is awake, and it makes just the move that it reports. It
  never takes back a tile that one slide would save, or moves a marker if your tiles can stay
  without that.
- A lamp never goes backward, and a tray that a hint helped never earns a star.
- If a saved game resumes, it's the one that was saved, with its drafts and its undo history.

## What's only tested
`stet test --thorough --scripts` checks the rest.

- The keys and the screen are only tested. On all ten nights, tests read the screen back and compare
  it with their own working of the rules. Of the colors, they check only those of the tiles, the
  clashes and the chart.
- Tests check each night's chart and tray size, that dealing finishes, that the keys can reach the
  answer, and that night 10 is much harder than night 2.
- Tests check that hint after hint ends in sleep, and that a draft waits for its own tray through
  any run of deals and undos.
- All that's done with the save's file is only tested, including that a good or an older save opens,
  and that the game writes over no save but its own. Tests try several games at once, signals,
  kills, a failing disk and power cuts. Read-only disks, network disks and disks with no locks are
  only simulated.
- Tests check that the game is still quick after 5,000 changes. A hint's speed is only measured by
  hand: on 48,000 boards of night 10, the slowest took 0.13 s.
