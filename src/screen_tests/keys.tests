// The keys that work on the melody and the markers, or change the night or the tray.
import ../app { App }
import ../keystrokes { backspace, down, left, right, up }
import ../samples { spelled }
import ./playing { after, last_night, screen_after }

fn melody_after(typed: Str) -> Text { spelled(after(typed).current().board.round) }

test "the arrows pick a house, and move the cursor or its marker the way that they point" {
  expect after(down).current().house == 1 and after(up).current().house == 3
  expect after(right).current().cursor == 1 and after(left).current().cursor == 11
  expect last_night.current().board.round.delays == [0, 3, 2, 1]
  expect after(down + right).current().board.round.delays == [0, 4, 2, 1]
  expect after(down + left).current().board.round.delays == [0, 11, 2, 1]
}

test "numbers, Space, Backspace, c and u work on the melody, and Tab leaves it alone" {
  expect melody_after("3 7") == "3.7........."
  expect melody_after("3 7{backspace}") == "3..........."
  expect melody_after("3 7\t") == "3.7........."
  expect melody_after("3 7c") == "............"
  expect melody_after("3 7cu") == "3.7........."
}

test "Backspace takes a tile back on a terminal that sends it as Ctrl-H" {
  expect melody_after("3 7\x08") == "3..........."
}

test "a number that wasn't dealt says so" {
  var state = App.new(1, 0)
  missing = [1, 2, 3, 4, 5, 6, 7].first_where(tile => not state.current().board.has_tile(tile))
    else panic("4 tiles leave some out")
  expect screen_after(edit state, "{missing}").contains("There's no {missing} among")
}

test "n and p change the night, t changes the tray, and Enter waits for sleep" {
  expect ["n", "p", "t", "\r"].map(key => Int(after(key).index)) == [0, 8, 9, 9]
  expect after("t").current().board.tray != last_night.current().board.tray
  expect after("np\r").plays == last_night.plays
}
