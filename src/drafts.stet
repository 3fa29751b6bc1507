// A draft's life. It's kept on a tray, waits while other trays are in play, comes back when undo
// does, and is lost if its tray's deal is undone.
part of play

// A board to go back to. It belongs to the tray that it was kept on.
type Draft {
  board: Board,
  // While another tray is in play, the step of the past at which this one was left. The answer
  // couldn't tell which tray that is, since a later deal may have the very same one.
  left_at: Size? = none,
}

pub Draft is Bytes

// Whether the draft has the answer, and so the tiles, of the tray that it belongs to.
fn Draft.is_of_its_tray(self, past: [Frozen<Snapshot>], now: Board) -> Bool {
  at = @left_at else return @board.answer == now.answer
  at < past.size and @board.answer == past[at].board.answer
}

// Returns the draft, unless it's of another tray than the one in play.
fn Play.drafted(self) -> read Board? {
  kept = try @draft
  if kept.left_at is none { kept.board } else { none }
}

fn Play.keep_draft(edit self) { (@draft, @notice) = (Draft { board: @board }, :draft_kept) }

fn Play.back_to_draft(edit self) {
  kept = @drafted() else {
    @notice = :no_draft
    return
  }

  if kept != @board { (@board, @house, @cursor, @touched) = (kept, 0, 0, 0) }
  @notice = :back_at_draft
}

// The tray in play is being left at this step of the past. A draft that's already waiting stays so.
fn set_draft_aside(edit draft: Draft?, step: Size) {
  if edit draft is some(kept) and kept.left_at is none { kept.left_at = step }
}

// Undo has gone back to this step of the past. A tray whose deal is undone is gone for good.
fn rewind_draft(edit draft: Draft?, step: Size, is_deal_undone: Bool) {
  edit kept = draft else return
  if kept.left_at == step {
    kept.left_at = none
  } else if kept.left_at is none and is_deal_undone {
    draft = none
  }
}
