// A board and the player's hand on it: where the cursor is, and what each move does.
import ./board { Board, Direction }
import ./harmony { Tile }

pub type Move =
  | up
  | down
  // Moves the cursor along the melody, or slides the marker of the neighbor that's selected.
  | sideways(Direction)
  | lay(Tile)
  | rest
  | erase

// What the last move has to tell the player.
pub type Notice = no_such_tile(Tile)

pub type Play {
  pub readonly board: Board,
  // The row that's selected, and the cursor's place in the melody.
  pub readonly house: Size = 0,
  pub readonly cursor: Size = 0,
  pub readonly notice: Notice? = none,
}

pub fn Play.new(take dealt: Board) -> Play { Play { board: dealt } }

pub fn Play.make(edit self, move: Move) {
  @notice = none
  match move {
    :up => @house = (@house - 1).floor_mod(@board.round.houses())
    :down => @house = (@house + 1) % @board.round.houses()
    :sideways(direction) if @house > 0 => @board.slide(@house, direction)
    :sideways(direction) => @step(direction)
    :lay(tile) if not @board.has_tile(tile) => @notice = :no_such_tile(tile)
    :lay(tile) => {
      @board.lay(@cursor, tile)
      @step(:later)
    }
    :rest => {
      @board.take_back(@cursor)
      @step(:later)
    }
    :erase => @erase()
  }
}

// Working on the melody always selects its row, so that the arrows go on to move the cursor.
fn Play.step(edit self, direction: Direction) {
  @house = 0
  @cursor = (@cursor + direction.step).floor_mod(@board.round.beats())
}

// As in a crossword, this takes the tile under the cursor, or else steps back and takes that one.
fn Play.erase(edit self) {
  @house = 0
  if @board.round.melody[@cursor] is none { @step(:earlier) }
  @board.take_back(@cursor)
}
