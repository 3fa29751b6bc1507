// Why the search finds the closest working melody.
part of solver

// The partial round is filled as far as `place` with tiles that agree, and the other tiles are
// unused.
spec fn Search.is_at(self, place: Size, moved: Int) -> Bool {
  @wanted.size == @partial.beats()
    and place + @unused.size == @partial.beats()
    and (every later in place..@partial.beats() { @partial.melody[later] is none })
    and works(voices_of(@partial), @partial.melody)
    and moved == moved_before(@wanted, @partial.melody, place)
}

// This melody works, begins as the partial round does, and goes on with the unused tiles.
spec fn Search.leads_to(self, place: Size, melody: [Tile?]) -> Bool {
  melody.size == @partial.beats()
    and place <= melody.size
    and (every earlier in 0..place { melody[earlier] == @partial.melody[earlier] })
    and is_permutation(melody[place..], @unused)
    and works(voices_of(@partial), melody)
}

// Nothing has changed, unless `best` is now a better melody that the partial round leads to.
spec fn Search.only_improves_on(self, start: Search, place: Size) -> Bool {
  if @wanted != start.wanted or @partial != start.partial or @unused != start.unused {
    return false
  }

  if @fewest_moved == start.fewest_moved { return @best == start.best }

  @best is some(found)
    and start.leads_to(place, found)
    and tiles_moved(@wanted, found) == @fewest_moved
    and @fewest_moved < start.fewest_moved
}

// A melody that the partial round leads to goes on with an unused slot, which fits, and costs no
// more than the whole melody does. So the search never skips the way to a better one.
proof fn next_slot_is_tried(search: Search, place: Size, moved: Int) {
  require search.is_at(place, moved), place < search.partial.beats()
  claim every melody: Melody {
    if search.leads_to(place, melody) {
      search.unused.has(melody[place])
        and moved + Int(is_moved(search.wanted, melody, place))
          <= tiles_moved(search.wanted, melody)
        and if melody[place] is some(tile) {
          agrees_with_all(voices_of(search.partial), search.partial.melody, place, tile)
        }
    }
  }
}

// Writing one unused slot in the partial round leaves just the melodies that have it at that place.
proof fn step_narrows(before: Search, after: Search, place: Size, moved: Int, index: Size) {
  require before.is_at(place, moved), index < before.unused.size
  require if before.unused[index] is some(tile) {
    agrees_with_all(voices_of(before.partial), before.partial.melody, place, tile)
  }

  require after.wanted == before.wanted, voices_of(after.partial) == voices_of(before.partial)
  require after.partial.melody == before.partial.melody.with_item_at(place, before.unused[index])
  require after.unused == before.unused.without(index)
  claim after.is_at(place + 1, moved + Int(is_moved(after.wanted, after.partial.melody, place)))
  claim every melody: Melody {
    after.leads_to(place + 1, melody)
      == (before.leads_to(place, melody) and melody[place] == before.unused[index])
  }
}

proof fn rests_fill_the_other_beats(melody: [Tile?]) {
  claim melody.count_of(none)
    == melody.size
      - (uses(melody, 1) + uses(melody, 2) + uses(melody, 3) + uses(melody, 4))
      - (uses(melody, 5) + uses(melody, 6) + uses(melody, 7))
}

proof fn same_tiles_leave_the_same_rests(one: [Tile?], other: [Tile?]) {
  require one.size == other.size
  claim is_permutation(one, other) == every tile: Tile { uses(one, tile) == uses(other, tile) }

  if every tile: Tile { uses(one, tile) == uses(other, tile) } {
    rests_fill_the_other_beats(one)
    rests_fill_the_other_beats(other)
    prove every slot: Tile? { one.count_of(slot) == other.count_of(slot) } by {
      if slot is some(tile) {
        prove one.count_of(slot) == uses(one, tile) and other.count_of(slot) == uses(other, tile)
      }
    }
  }
}

proof fn keeping_uses_no_fewer(laid: [Tile?], melody: [Tile?], tile: Tile) {
  require keeps(laid, melody)
  claim uses(laid, tile) <= uses(melody, tile)

  if laid.size > 0 {
    keeping_uses_no_fewer(laid[..laid.size - 1], melody[..laid.size - 1], tile)
  }
}

// A working melody that keeps all that's laid takes its other tiles from the tray.
pub proof fn the_rest_is_in_the_tray(puzzle: Board, melody: [Tile?], place: Size, tile: Tile) {
  require solves(puzzle, melody), keeps(puzzle.round.melody, melody)
  require place < melody.size, melody[place] == tile, puzzle.round.melody[place] is none
  claim puzzle.tray.has(tile)

  keeping_uses_no_fewer(puzzle.round.melody.with_item_at(place, tile), melody, tile)
}

pub proof fn kept_if_none_moved(laid: [Tile?]) {
  claim every melody: Melody {
    if melody.size == laid.size { keeps(laid, melody) == (tiles_moved(laid, melody) == 0) }
  }
}
