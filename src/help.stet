// The page of rules and keys.
import extra/tui { Frame }
import ./lamps { Lamp }
import ./theme

const rules = """
  Ada starts a looping lullaby. Each neighbor sings the very same melody,
  starting at their own ▼, and some sing it higher: +2 turns a 3 into a 5.

  Any two notes on one beat must be a sweet gap apart. A 3 and a 5 are a gap
  of 2, and the chart by the tray says which gaps are sweet tonight. An empty
  beat is a rest, and clashes with nothing.

  Use every tile and leave no clash, and the street falls asleep. Every tray
  can be solved. Each night's lamp, at the top, shows your best result there:
  """

const lamp_guide: List<(Lamp, Text)> = [
  (:lit, "never asleep"),
  (:out, "asleep with hints"),
  (:star, "asleep with no hints"),
]

const key_guide: List<(Text, Text)> = [
  ("1-7", "lay that tile, or swap it in if it's already laid"),
  ("Space", "leave a rest"),
  ("Backspace", "take a tile back"),
  ("↑ ↓", "pick a house"),
  ("← →", "move along Ada's melody, or slide a neighbor's ▼"),
  ("Tab", "trace the next clash to its two tiles"),
  ("u  h  c", "undo, take a hint, clear the melody"),
  ("k  b", "keep a draft of the melody and markers, go back to it"),
  ("n  p  t", "next night, previous night, another tray for tonight"),
  ("Enter", "walk on, once the street is asleep"),
  ("q", "quit"),
]

// Each part begins where the one above it ends.
const rules_top = 2
const lamps_row = rules_top + rules.lines().size
const keys_top = lamps_row + 1

pub fn draw(edit page: Frame) {
  page.put(2, 0, "How to play", theme.bold(theme.plain))
  for index, line in rules.lines() { page.put(2, rules_top + index, line, theme.plain) }
  for index, (lamp, meaning) in lamp_guide {
    (symbol, style) = theme.of_lamp(lamp)
    page.put(4 + 24 * index, lamps_row, symbol, style)
    page.put(6 + 24 * index, lamps_row, meaning, theme.plain)
  }

  for index, (key, meaning) in key_guide {
    page.put(4, keys_top + index, key, theme.lamp)
    page.put(16, keys_top + index, meaning, theme.plain)
  }

  page.put(2, page.rows - 1, "Any key goes back to the street.", theme.faint)
}
