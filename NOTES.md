# Notes

## Open questions
SPEC.md is a short brief, so these were decided without the owner.
- **Who sets a neighbor's pitch?** The puzzle does. The brief only lets the player slide markers.
- **Can two houses start on the same beat?** No. They would sing in step, which isn't a round.
  Neighbors may join in any order, though.
- **Is an empty beat allowed?** Yes, it's a rest, and clashes with nothing. Later trays have fewer
  tiles than the loop has beats.

## Rules that must always hold
1. Every house sings exactly my melody, moved by its own delay and pitch.
2. I'm shown every clash, and nothing that isn't one.
3. A clash points to the two tiles that cause it, even across the loop's end.
4. The street falls asleep exactly when every tile is used and no beat holds a clash.
5. Every tray that I'm offered has a working arrangement.
6. No move loses a tile or makes a new one, so I can never spoil a tray for good.
