// Turns a save into a game and a game into a save, and says in a player's words what went wrong.
import bytes
import io
import ../app { App, Saved }
import ./own_file { OwnFile }
import ./problems { Problem }

// Why a save couldn't be opened or written.
pub data Trouble { reason: LogLine }

pub type SavedGame {
  file: OwnFile,
  // The game as it last stood, encoded. It may not have reached the file.
  latest: List<u8>,
}

fn explained<T: Owned>(work: fn() -> T fails Problem | io.Error) -> T {
  work() catch e {
    fail match e {
      Problem(problem) => Trouble { reason: problem.message }
      io.Error(failure) => Trouble { reason: "{failure.reason}" }
    }
  }
}

// Returns the game that's saved at this path, which is a new one if nothing was there.
pub fn open(path: Path, new_game: fn() -> App) -> (SavedGame, App) {
  file = explained(() => {
    if not io.exists(path) { own_file.create(path, bytes.encode(new_game().saved())) }
    OwnFile.open(path)
  })

  state = resumed(file.body) else fail Trouble { reason: "what it holds breaks the game's rules" }

  // An older save's own bytes differ from these, and that mustn't count as a change.
  (SavedGame { file, latest: bytes.encode(state.saved()) }, state)
}

fn resumed(body: [u8]) -> App? { App.resume(try bytes.try_decode<Saved>(body)) }

// Takes this as the game to write, and returns whether it differs from the one before.
pub fn SavedGame.update(edit self, saved: Saved) -> Bool {
  before = replace(edit @latest, bytes.encode(saved))
  @latest != before
}

// Writes the latest game, whether or not it has changed. Returns none if that worked.
pub fn SavedGame.try_write(edit self) -> Trouble? {
  explained(() => @file.write(@latest)) catch e { return e }
  none
}
