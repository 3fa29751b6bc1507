// A board and the player's hand on it: where the cursor is, and what each move does.
import bytes { Bytes }
import ./board { Board, Direction, is_same_puzzle }
import ./clashes { Clash }
import ./dealer
import ./harmony { Tile }
import ./hints { Hint }
import ./lamps { Lamp }
import ./nights { Night }

part drafts, proofs/play

pub type Move =
  | up
  | down
  // Moves the cursor along the melody, or slides the marker of the neighbor that's selected.
  | sideways(Direction)
  | lay(Tile)
  | rest
  | erase
  | clear
  | undo
  | hint
  | trace_next
  | keep_draft
  | back_to_draft

// What the last move has to tell the player.
pub type Notice = no_such_tile(Tile) | hinted(Hint) | draft_kept | back_at_draft | no_draft

type Snapshot { board: Board, house: Size, cursor: Size, is_helped: Bool }
  claim @house < @board.round.houses() and @cursor < @board.round.beats()

pub Snapshot is Bytes

pub type Play {
  pub readonly board: Board,
  // The row that's selected, and the cursor's place in the melody.
  pub readonly house: Size = 0,
  pub readonly cursor: Size = 0,
  pub readonly notice: Notice? = none,
  // Whether a hint has ever made a move on this tray.
  pub readonly is_helped: Bool = false,
  // The best result on any of this night's trays.
  pub readonly lamp: Lamp = :lit,
  // The place that was last worked on. After a tile is laid, that's the one behind the cursor.
  touched: Size = 0,
  // The clash that the player has stepped to.
  chosen: Clash? = none,
  // How things stood before each change to the board. The app is copied for every key, so these are
  // shared.
  past: List<Frozen<Snapshot>> = [],
  draft: Draft? = none,
}
  claim @house < @board.round.houses() and @cursor < @board.round.beats()
  claim if @draft is some(kept) { kept.is_of_its_tray(@past, @board) }

// A tray lasts from one deal to the next. Across one move or one deal, the answer tells whether it
// is the same: a move keeps the answer, and a deal never has the tiles of the tray that it
// replaces. That won't do over more steps, since a later deal can repeat an earlier tray exactly.
// So a draft, which may wait through many deals, knows its tray by a step of the past
// (`Draft.left_at`).
pub spec fn stays_on_tray(before: Play, after: Play) -> Bool {
  after.board.answer == before.board.answer
}

// The boards that undo goes back through, oldest first, and then the one in play.
pub spec fn Play.history(self) -> [Board] { @past.map(earlier => earlier.board) + [@board] }

// Undo goes back exactly one change, and so has other tiles only if that change was a new tray.
// Every other move keeps the tiles, and can be undone if it changed the board.
pub spec fn is_fair(before: Play, move: Move, after: Play) -> Bool {
  boards = before.history()
  if move is :undo { return after.history() == boards[..max(boards.size - 1, 1)] }

  is_same_puzzle(before.board, after.board)
    and after.history() == if after.board == before.board { boards } else { boards + [after.board] }
}

// For each board of the history, whether its tray had been helped by the time that it was left.
spec fn Play.helps(self) -> [Bool] { @past.map(earlier => earlier.is_helped) + [@is_helped] }

pub fn Play.new(take dealt: Board) -> Play {
  claim result.history() == [old dealt] and not result.is_helped and result.lamp is :lit

  Play { board: dealt }
}

// All of a night that outlasts the sitting.
pub type Saved {
  past: List<Frozen<Snapshot>>,
  now: Snapshot,
  touched: Size,
  lamp: Lamp,
  draft: Draft? = none,
}

pub Saved is Bytes

claim every saved: Saved { bytes.try_decode<Saved>(bytes.encode(saved)) == saved }

pub fn Play.saved(self) -> Saved {
  Saved { past: @past, now: @snapshot(), touched: @touched, lamp: @lamp, draft: @draft }
}

// Returns none if any board isn't this night's, the draft isn't of its tray, or the lamp has missed
// that the street is asleep.
pub fn Play.resume(night: Night, saved: Saved) -> Play? {
  claim if result is some(resumed) {
    resumed.saved() == saved and resumed.notice is none and resumed.chosen is none
  }

  claim if result is some(resumed) {
    every earlier in resumed.history() { dealer.belongs_to(night, earlier) }
  }

  now = saved.now
  if not dealer.belongs_to(night, now.board) { return none }
  if not saved.past.all(earlier => dealer.belongs_to(night, earlier.board)) { return none }
  if saved.draft is some(kept) and not kept.is_of_its_tray(saved.past, now.board) { return none }
  if now.board.is_asleep() and saved.lamp != saved.lamp.after_sleep(now.is_helped) { return none }

  Play {
    board: now.board,
    house: now.house,
    cursor: now.cursor,
    is_helped: now.is_helped,
    lamp: saved.lamp,
    touched: saved.touched,
    past: saved.past,
    draft: saved.draft,
  }
}

// This night without the last move's notice, or the clash that was stepped to.
pub spec fn Play.afresh(self) -> Play { Play { ..self, notice: none, chosen: none } }

pub fn Play.make(edit self, move: Move) {
  claim is_fair(old self, move, self)

  // Asking for a hint makes the one move that the player is then told of.
  claim if move is :hint and hints.next(old @board) is some(hint) {
    @notice == :hinted(hint) and hint.leads(old @board.round, @board.round)
  }

  // A tray is helped from a hint's first move on. One that undo brings back is as it was left.
  claim @is_helped
    == if stays_on_tray(old self, self) {
      old @is_helped or (move is :hint and not (old @board).is_asleep())
    } else {
      (old self).helps()[@past.size]
    }

  claim every at in 0..@past.size { @helps()[at] == (old self).helps()[at] }

  // Only sleep changes the lamp, and it then shows the better of this result and the best so far.
  claim if @board.is_asleep() {
    @lamp is not :lit and (@lamp is :star) == (old @lamp is :star or not @is_helped)
  } else {
    @lamp == old @lamp
  }

  // Keeping a draft moves nothing, and nor does going back to one that's missing or already
  // matches. Going back otherwise puts the whole board back, with Ada picked and the cursor on
  // beat 1.
  claim if move is :keep_draft | :back_to_draft {
    was = old self
    if move is :back_to_draft and was.drafted() is some(kept) and kept != was.board {
      @board == kept and @house == 0 and @cursor == 0 and @is_helped == was.is_helped
    } else {
      @snapshot() == was.snapshot() and @past == was.past and @traced() == was.traced()
    }
  }

  // The draft is the last board that was kept, for as long as its tray is in play.
  claim if move is :keep_draft {
    @drafted() == old @board
  } else if stays_on_tray(old self, self) and (old self).drafted() is not none {
    @drafted() == (old self).drafted()
  }

  before = @snapshot()
  @notice = none
  @apply(move)
  has_board_changed = @board != before.board
  if not keeps_chosen_clash(move, has_board_changed) { @chosen = none }
  if move is not :undo and has_board_changed { @past.push(Frozen.of(before)) }
  if @board.is_asleep() { @lamp = @lamp.after_sleep(@is_helped) }
}

table keeps_chosen_clash(move: Move, has_board_changed: Bool) -> Bool {
  :trace_next or :keep_draft | _     => true
  :back_to_draft             | false => true
  _                          | _     => false
}

// Starts again on another tray, and sets the draft aside with the old one. That can be undone too.
pub fn Play.swap_tray(edit self, take dealt: Board) {
  claim @history() == (old self).history() + [old dealt]
  claim @helps() == (old self).helps() + [false] and @lamp == old @lamp
  claim @drafted() is none

  left = @snapshot()
  set_draft_aside(edit @draft, @past.size)
  @past.push(Frozen.of(left))
  self = Play { board: dealt, lamp: @lamp, past: @past, draft: @draft }
}

fn Play.snapshot(self) -> Snapshot {
  Snapshot { board: @board, house: @house, cursor: @cursor, is_helped: @is_helped }
}

fn Play.apply(edit self, move: Move) {
  match move {
    :up => @house = (@house - 1).floor_mod(@board.round.houses())
    :down => @house = (@house + 1) % @board.round.houses()
    :sideways(direction) if @house > 0 => @board.slide(@house, direction)
    :sideways(direction) => {
      @step(direction)
      @touched = @cursor
    }
    :lay(tile) if not @board.has_tile(tile) => @notice = :no_such_tile(tile)
    :lay(tile) => {
      @board.lay(@cursor, tile)
      @step(:later)
    }
    :rest => {
      @board.take_back(@cursor)
      @step(:later)
    }
    :erase => @erase()
    :clear => @clear()
    :undo => @undo()
    :hint => @take_hint()
    :trace_next => @trace_next()
    :keep_draft => @keep_draft()
    :back_to_draft => @back_to_draft()
  }
}

// Returns the clash to explain: the one that was chosen, or else one that the player is working on.
pub fn Play.traced(self) -> Clash? {
  claim if result is some(clash) { clashes.is_real(@board.round, clash) }
  claim (result is none) == clashes.is_harmonious(@board.round)

  found = clashes.find(@board.round)
  found.first_where(clash => clash == @chosen)
    else found.first_where(clash => @is_working_on(clash))
    else found.first()
}

fn Play.is_working_on(self, clash: Clash) -> Bool {
  if @house > 0 { clash.has_house(@house) } else { clash.has_place(@touched) }
}

fn Play.trace_next(edit self) {
  shown = @traced() else return
  found = clashes.find(@board.round)
  index = found.find(shown) else panic("the traced clash is one of the round's")
  @chosen = found[(index + 1) % found.size]
}

// Working on the melody always selects its row, so that the arrows go on to move the cursor.
fn Play.step(edit self, direction: Direction) {
  @house = 0
  @touched = @cursor
  @cursor = (@cursor + direction.step).floor_mod(@board.round.beats())
}

// As in a crossword, this takes the tile under the cursor, or else steps back and takes that one.
fn Play.erase(edit self) {
  @house = 0
  if @board.round.melody[@cursor] is none { @step(:earlier) }
  @board.take_back(@cursor)
}

// The markers stay, since the player may want to try another melody against them.
fn Play.clear(edit self) {
  for place in 0..@board.round.beats() { @board.take_back(place) }
  (@house, @cursor) = (0, 0)
}

fn Play.undo(edit self) {
  earlier = @past.pop() else return

  // These boards are one step apart, so their answers tell their trays apart. See `stays_on_tray`.
  is_deal_undone = earlier.board.answer != @board.answer

  // A hint can't be unseen, so this changes only with the tray.
  if is_deal_undone { @is_helped = earlier.is_helped }

  rewind_draft(edit @draft, @past.size, is_deal_undone)
  (@board, @house, @cursor, @touched) =
    (earlier.board, earlier.house, earlier.cursor, earlier.cursor)
}

// Makes the hint's move for the player, and puts the cursor where it happened.
fn Play.take_hint(edit self) {
  hint = hints.next(@board) else return
  hint.follow(edit @board)
  @is_helped = true
  @notice = :hinted(hint)
  match hint {
    :unblock_melody(house, _, _) | :rescue_tiles(house, _) => @house = house
    :take_back(place, _) | :lay(place, _) => (@house, @cursor, @touched) = (0, place, place)
  }
}
