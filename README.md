# A Round Down the Street

A silent musical tile puzzle for the terminal. Ada starts a looping lullaby, and each neighbor joins
a few beats later, sometimes at a higher pitch. Lay the tiles in the melody and slide the neighbors'
markers until every tile is used and no beat holds a clash, and the street falls asleep. There are
ten nights, with new trays each time you play.

```
    beat       1    2    3    4    5    6
              ▼A────────────────────────B─
  > Ada      [ 1 ]  3    ·    ·    ·    5
              ┄┄┄┄┄▼A─────────────────────
    Bo         5  ( 1!)  3    ·    ·    ·
              ┄┄┄┄┄┄B┄┄┄▼─────────────────
    Cleo +2    ·    7! ( 3 )  5    ·    ·
                    ×
```
Here Bo's 1 clashes with Cleo's 7. The letters trace them to the melody's first tile and its last,
which Cleo has raised by 2 and carried round the loop's end.

## Running it
It needs a UTF-8 terminal of at least 80×24, and can be played without color.

    stet build
    tmp/main
    tmp/main --night 4 --seed 7    # start on night 4, with the same trays each time

| Key | What it does |
|-|-|
| 1 to 7 | Lays that tile, or swaps it in if it's already laid |
| Space, Backspace | Leaves a rest, takes a tile back |
| ↑ ↓ | Picks a house |
| ← → | Moves along the melody, or slides a neighbor's marker |
| Tab | Traces the next clash to its two tiles |
| u, h, c | Undoes, gives a hint, clears the melody |
| n, p, t | Next night, previous night, another tray for tonight |
| Enter | Walks on, once the street is asleep |
| ?, q | Shows the rules, quits |

## What's proved
- Every house's notes are exactly the melody, moved by its own delay and pitch.
- The game finds every pair of notes whose gap the chart calls sour, and nothing else. Each clash
  names the two different tiles that cause it, even across the loop's end.
- A street counts as asleep exactly when every tile is used and no beat holds a clash.
- Every tray has a working arrangement. That is checked on every deal, and it's proved that no board
  can skip the check, and that no move on a board loses a tile or makes one.

## What's only tested
- That the screen shows all this faithfully, what the keys do, and which gaps each chart has.
- That dealing finishes, that the keys can reach the answer, and that later nights are harder.
- That hints lead to sleep and move as few laid tiles as they can, and that undo retraces your moves.

Indexes, such as the cursor's, are checked at run time where they aren't proved.
