// Rules that span several calls. The game never calls these functions: they're here only for their
// claims, and are public so that those are proved.
//
// A claim can't make a move, so a rule about moves is a plain function that returns whether
// the rule held, and claims that it did.
part of play

// Coming back to a night changes nothing but what's meant to be forgotten.
pub proof fn comes_back(night: Night, left: Play) {
  claim if Play.resume(night, left.saved()) is some(back) { back == left.afresh() }
}

// One undo takes back all that going back to a draft moved, and leaves the draft.
pub fn undoes_going_back(before: Play) -> Bool {
  claim result

  var played = copy before
  played.make(:back_to_draft)
  if played.snapshot() != before.snapshot() { played.make(:undo) }
  played.snapshot() == before.snapshot()
    and played.past == before.past
    and played.draft == before.draft
}

// Undoing a new tray brings the old one's draft back with it.
pub fn undo_returns_the_draft(before: Play, dealt: Board) -> Bool {
  claim if dealt.answer != before.board.answer { result }

  var played = copy before
  played.swap_tray(dealt)
  played.make(:undo)
  played.drafted() == before.drafted()
}
