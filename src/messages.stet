// The few lines under the tray, which say how things stand.
import extra/tui { Run, Style }
import ./app { App }
import ./clashes { Clash, Singer }
import ./hints { Hint }
import ./nights
import ./play { Notice }
import ./round { Round }
import ./theme

pub type Line = List<Run>

fn line(text: Str, style: Style = theme.plain) -> Line { [Run { text, style }] }

pub fn of(state: App) -> List<Line> {
  played = state.current()
  if played.board.is_asleep() { return good_night(state) }
  if played.notice is some(notice) {
    return notice_lines(notice).map(text => line(text, theme.lamp))
  }

  if played.traced() is some(clash) { return explanation(played.board.round, clash) }
  if played.house > 0 {
    return [line("← and → slide the beat on which {theme.residents[played.house]} joins in.")]
  }

  if played.board.round.melody.all(slot => slot is none) {
    return [
      line("Type a tile's number to lay it. Each neighbor echoes it later, at the ( )."),
      line("Use every tile, so that notes on the same beat are a sweet gap apart."),
      sliding_advice(state.night()),
    ]
  }

  left = played.board.tray.size.with_noun("tile", "tiles")
  [line("All sweet so far, with {left} to go.", theme.sweet)]
}

fn sliding_advice(night: nights.Night) -> Line {
  if night.needs_sliding {
    line("Tonight the markers began where no melody works. ↓ picks one to slide.", theme.lamp)
  } else {
    line("↓ picks a neighbor, whose starting marker you can slide.")
  }
}

fn explanation(sung: Round, clash: Clash) -> List<Line> {
  found = clashes.find(sung)
  number = 1 + (found.find(clash) else panic("the traced clash is one of the round's"))
  notes = "{clash.first.pitch} against {clash.second.pitch} is a gap of {clash.gap()}"
  var lines: List<Line> = [
    line("Clash {number} of {found.size}, on beat {clash.beat + 1}: {notes}.", theme.sour),
  ]
  if found.size > 1 {
    lines[0].push(Run { text: " Tab shows the next.", style: theme.faint })
  }

  for index, singer in clash.singers() {
    letter = line(theme.trace_letters[index], theme.trace)
    lines.push(letter + line(" {origin(sung, clash, singer)}"))
  }

  lines
}

fn origin(sung: Round, clash: Clash, singer: Singer) -> Text {
  tile = sung.melody[singer.place] else panic("a clash is between two tiles")
  var text = "{theme.residents[singer.house]} sings the {tile} from beat {singer.place + 1}"
  if singer.pitch != tile { text.add(", raised to {singer.pitch}") }
  if clash.is_carried_over(singer) { text.add(", carried round the loop's end") }
  text + "."
}

fn notice_lines(notice: Notice) -> List<Text> {
  match notice {
    :no_such_tile(tile) => ["There's no {tile} among tonight's tiles."]
    :hinted(hint) => hint_lines(hint)
    :draft_kept => ["Draft kept. b brings it back."]
    :back_at_draft => ["Back to your draft."]
    :no_draft => ["There's no draft to go back to. k keeps one."]
  }
}

fn hint_lines(hint: Hint) -> List<Text> {
  match hint {
    :unblock_melody(house, beat, displaced) => {
      reason = "No melody worked with those markers, so {joining(house, beat)}."
      other = displaced else return [reason]
      name = theme.residents[other.house]
      [reason, "{name} was on that beat, and now joins on beat {other.beat + 1}."]
    }
    :rescue_tiles(house, beat) => [
      "Your tiles can all stay if one marker slides, so {joining(house, beat)}.",
    ]
    :take_back(place, tile) => [
      "With those markers the tiles couldn't all stay, so the {tile} is taken off beat {place + 1}.",
    ]
    :lay(place, tile) => [
      "The {tile} can go on beat {place + 1}. The rest can be finished from here.",
    ]
  }
}

fn joining(house: Size, beat: Size) -> Text {
  "{theme.residents[house]} now joins on beat {beat + 1}"
}

fn good_night(state: App) -> List<Line> {
  headline =
    line("Every note agrees with its echoes. The street falls asleep.", theme.bold(theme.sweet))
  way_on = match state.next_lit() {
    some(index) => line("Press Enter to walk on to {nights.all[index].street}.")
    none => line("That was the last lamp in town. Good night!", theme.lamp)
  }

  var lines: List<Line> = [headline, way_on]
  if not state.current().is_helped {
    lines.push(line("No hints: this night has its star.", theme.lamp))
  } else if state.current().lamp is not :star {
    lines.push(line("A hint helped. Press t for another tray, to try for the star."))
  }

  lines
}
