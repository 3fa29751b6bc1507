test "keeping a draft changes nothing else, not even the clash that's traced" (moves: List<Move>) {
  before = after(two_clashes + moves)
  var played = copy before
  played.make(:keep_draft)
  expect played.drafted() == before.board
  expect Play { ..played, draft: before.draft, notice: before.notice } == before
}

test "no other move drops the draft or changes it" (moves: List<Move>) {
  played = after(two_clashes + [Move.keep_draft] + moves.filter(move => move is not :keep_draft))
  expect played.drafted() == after(two_clashes).board
}

test "b moves nothing, not even the clash that's traced, if there's no draft or it matches" (
  moves: List<Move>,
) {
  keeping: List<Move> = each([], [:keep_draft])
  before = after(two_clashes + moves.filter(move => move is not :keep_draft) + keeping)
  var played = copy before
  played.make(:back_to_draft)
  expect Play { ..played, notice: before.notice } == before
}

test "a clash that Tab picked stays picked through k and b, unless b changes the board" {
  drafted = two_clashes + [Move.keep_draft, Move.clear, Move.back_to_draft]
  expect after(drafted + [:trace_next]).traced() != after(drafted).traced()
  expect after(drafted + [:trace_next, :keep_draft, :back_to_draft]).traced()
    == after(drafted + [:trace_next]).traced()
  expect after(drafted + [:lay(3), :trace_next, :back_to_draft]).chosen is none
}

test "a draft waits with its own tray, even if that very tray is dealt again" {
  var played = Play.new(cottages("1212"))
  for move in [Move.lay(1), Move.keep_draft] { played.make(move) }
  kept = copy played.board
  for answer in ["3434", "1212"] { played.swap_tray(cottages(answer)) }
  for _ in 0..2 {
    expect played.drafted() is none
    played.make(:undo)
  }

  expect played.drafted() == kept
}

test "a draft of a tray whose deal is undone fits neither the old tray nor the next" {
  var played = Play.new(cottages("1212"))
  played.make(:keep_draft)
  played.swap_tray(cottages("3434"))
  for move in [Move.keep_draft, Move.undo] { played.make(move) }
  expect played.drafted() is none
  played.swap_tray(cottages("3434"))
  expect played.drafted() is none
}

test "a saved night is refused if its draft isn't of the tray that it's said to be" {
  var played = Play.new(cottages("1212"))
  played.swap_tray(cottages("3434"))
  for answer in ["1212", "3434", "5656"] {
    left_at: Size? = each(none, 0, 1)
    expect resumes(Saved { ..played.saved(), draft: Draft { board: cottages(answer), left_at } })
      == ((answer == "1212" and left_at == 0) or (answer == "3434" and left_at is none))
  }
}
