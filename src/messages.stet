// The few lines under the tray, which say how things stand.
import extra/tui { Run, Style }
import ./app { App }
import ./clashes
import ./nights
import ./play { Notice }
import ./theme

pub type Line = List<Run>

fn line(text: Str, style: Style = theme.plain) -> Line { [Run { text, style }] }

pub fn of(state: App) -> List<Line> {
  played = state.current()
  if played.board.is_asleep() { return good_night(state) }
  if played.notice is some(notice) { return [line(notice_text(notice), theme.lamp)] }

  found = clashes.find(played.board.round)
  if not found.is_empty() {
    return [line(found.size.with_noun("clash", "clashes"), theme.sour)]
  }

  if played.house > 0 {
    return [line("← and → slide the beat on which {theme.residents[played.house]} joins in.")]
  }

  if played.board.round.melody.all(slot => slot is none) {
    return [
      line("Type a tile's number to lay it. Each neighbor echoes it later, at the ( )."),
      line("Use every tile, so that notes on the same beat are a sweet gap apart."),
      line("↓ picks a neighbor, whose starting marker you can slide."),
    ]
  }

  left = played.board.tray.size.with_noun("tile", "tiles")
  [line("All sweet so far, with {left} to go.", theme.sweet)]
}

fn notice_text(notice: Notice) -> Text {
  match notice {
    :no_such_tile(tile) => "There's no {tile} among tonight's tiles."
  }
}

fn good_night(state: App) -> List<Line> {
  headline =
    line("Every note agrees with its echoes. The street falls asleep.", theme.bold(theme.sweet))
  match state.next_awake() {
    some(index) => [headline, line("Press Enter to walk on to {nights.all[index].street}.")]
    none => [headline, line("That was the last lamp in town. Good night!", theme.lamp)]
  }
}
