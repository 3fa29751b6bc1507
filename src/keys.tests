test command_for {
  :up        => :move(:up)
  :down      => :move(:down)
  :left      => :move(:sideways(:earlier))
  :right     => :move(:sideways(:later))
  :char(' ') => :move(:rest)
  :backspace => :move(:erase)
  :delete    => :move(:erase)
  :tab       => :move(:trace_next)
  :char('c') => :move(:clear)
  :char('u') => :move(:undo)
  :char('h') => :move(:hint)
  :char('k') => :move(:keep_draft)
  :char('b') => :move(:back_to_draft)
  :char('t') => :new_tray
  :char('n') => :next_night
  :char('p') => :previous_night
  :char('?') => :open_help
  :enter     => :carry_on
}

test "each number lays its own tile" {
  for index, typed in "1234567".char_list() {
    expect command_for(:char(typed)) == :move(:lay(Tile(index + 1)))
  }
}

test "no other key is a command" {
  for code in 0..256 {
    typed = Char(u8(code))
    expect (command_for(:char(typed)) is not none) == "1234567 cuhkbtnp?".char_list().has(typed)
  }

  others: List<Key> = [:escape, :home, :end, :page_up, :page_down, :insert, :function(1)]
  expect others.all(key => command_for(key) is none)
}

test "a modifier makes a key do nothing, apart from Ctrl-H" (key: Key, mods: Mods) {
  if mods is :plain {
    expect command_with(key, mods) == command_for(key)
  } else if key is not :char('h') or mods is not :ctrl {
    expect command_with(key, mods) is none
  }
}
