import ./play { Move }
import ./samples { sample_board }

fn drawn(moves: [Move]) -> Text {
  var played = Play.new(sample_board()), frame = Frame.new((50, 8))
  for move in moves { played.make(move) }
  draw(edit frame, 0, played)
  frame.text().lines().map(line => line.trim_end()).join("\n")
}

test "each row shows its marker, the melody's echo and the cursor's, and traces a clash" {
  expect drawn([:lay(1), :lay(3), :rest, :rest, :rest, :lay(5)]) == """
        beat       1    2    3    4    5    6
                  ▼A────────────────────────B─
      > Ada      [ 1 ]  3    ·    ·    ·    5
                  ┄┄┄┄┄▼A─────────────────────
        Bo         5  ( 1!)  3    ·    ·    ·
                  ┄┄┄┄┄┄B┄┄┄▼─────────────────
        Cleo +2    ·    7! ( 3 )  5    ·    ·
                        ×
    """
}

test "sliding a marker slides its row" {
  lines = drawn([:lay(1), :lay(3), :up, :sideways(:earlier)]).lines().map(line => "{line}")
  expect lines[5] == "              ┄┄┄┄┄┄┄┄┄┄┄┄┄┄┄┄┄┄┄┄┄┄┄┄┄▼──"
  expect lines[6] == "  > Cleo +2    5  ( · )  ·    ·    ·    3"
}
