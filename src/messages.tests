import ./samples { round_of }

fn explained(sung: Round, index: Size) -> List<Text> {
  explanation(sung, clashes.find(sung)[index]).map(runs => runs.map(run => run.text).join(""))
}

test "a clash names its two tiles, and says if one was raised or came round the loop's end" {
  expect explained(round_of("1..2", [(1, 2)]), 0) == [
    "Clash 1 of 1, on beat 1: 1 against 4 is a gap of 3.",
    "A Ada sings the 1 from beat 1.",
    "B Bo sings the 2 from beat 4, raised to 4, carried round the loop's end.",
  ]
  expect explained(round_of("123.....", [(3, 0), (4, 0)]), 1) == [
    "Clash 2 of 2, on beat 6: 3 against 2 is a gap of 1. Tab shows the next.",
    "A Bo sings the 3 from beat 3.",
    "B Cleo sings the 2 from beat 2.",
  ]
}

test "the longest explanation fits the screen" {
  lines = explained(round_of("1..........7", [(5, 0), (1, 4)]), 0)
  expect lines[2].contains("Cleo sings the 7 from beat 12, raised to 11, carried")
  expect lines.all(text => text.char_count() <= 78)
}

test "a hint's words name its house or its tile, and its beat" {
  expect notice_lines(:hinted(:unblock_melody(3, 10, none)))
    == ["No melody worked with those markers, so Dev now joins on beat 11."]
  expect notice_lines(:hinted(:rescue_tiles(2, 11)))
    == ["Your tiles can all stay if one marker slides, so Cleo now joins on beat 12."]
  expect notice_lines(:hinted(:take_back(11, 3)))
    == ["With those markers the tiles couldn't all stay, so the 3 is taken off beat 12."]
  expect notice_lines(:hinted(:lay(8, 7)))
    == ["The 7 can go on beat 9. The rest can be finished from here."]
}
