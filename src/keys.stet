// What each key does.
import extra/tui { Key, Mods }
import ./app { Command }
import ./harmony { Tile }

pub fn command_with(key: Key, mods: Mods) -> Command? {
  match (key, mods) {
    (_, :plain) => command_for(key)
    // Some terminals send Backspace as Ctrl-H.
    (:char('h'), :ctrl) => command_for(:backspace)
    else => none
  }
}

fn command_for(key: Key) -> Command? {
  match key {
    :up => :move(:up)
    :down => :move(:down)
    :left => :move(:sideways(:earlier))
    :right => :move(:sideways(:later))
    :char(' ') => :move(:rest)
    :backspace | :delete => :move(:erase)
    :tab => :move(:trace_next)
    :char('c') => :move(:clear)
    :char('u') => :move(:undo)
    :char('h') => :move(:hint)
    :char('k') => :move(:keep_draft)
    :char('b') => :move(:back_to_draft)
    :char('t') => :new_tray
    :char('n') => :next_night
    :char('p') => :previous_night
    :char('?') => :open_help
    :enter => :carry_on
    :char(typed) => :move(:lay(try Tile.of(try typed.to_digit(10))))
    else => none
  }
}
