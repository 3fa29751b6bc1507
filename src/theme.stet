// The colors of the night, and the names of the people who live here. Whatever a color says is also
// said by a character, so the game can be played without them.
import extra/tui { Color, Style }
import ./harmony { Tile }
import ./lamps { Lamp }

const night_sky: Color = :numbered(234)

pub fn ink(color: u8) -> Style { Style { color: :numbered(color), background: night_sky } }
pub fn bold(style: Style) -> Style { Style { ..style, bold: true } }

// A solid block with its text cut out, which stays solid on a terminal that has no colors.
pub fn block(style: Style) -> Style { Style { ..style, reverse: true, bold: true } }

pub const plain = ink(252)
pub const faint = ink(244)
pub const lamp = ink(221)
pub const sweet = ink(114)
pub const sour = ink(203)

// The two tiles of the clash that's being traced get the same letters in the rows and in the text.
pub const trace_letters: List<Text> = ["A", "B"]
pub const trace = block(ink(231))

// A tile keeps its color in every echo, whatever pitch it's raised to. Red is kept for clashes.
const tile_colors: [u8; 7] = [153, 149, 229, 183, 43, 215, 69]

pub fn of_tile(tile: Tile) -> Style { ink(tile_colors[tile - 1]) }

pub fn of_lamp(shown: Lamp) -> (Text, Style) {
  match shown {
    :lit => ("•", lamp)
    :out => ("z", faint)
    :star => ("★", ink(230))
  }
}

pub const residents: List<Text> = ["Ada", "Bo", "Cleo", "Dev"]
