// Saves the game while it's played. That's a task of its own, so no key waits for the disk.
import bytes
import screen_io { ScreenIo }
import tasks
import ./app { Saved }
import ./save_file { SaveFile }

// A key that's held down makes one save in this time.
const pause = 100ms

// What the screen and the saving task tell each other.
pub shared port Autosave = Mailbox { post, has_post, collect, report, is_failing }

pub type Mailbox {
  // The game as it stands, unless it has been collected since it was last shown.
  latest: Saved? = none,
  has_failed: Bool = false,
}

pub fn Mailbox.new() -> Mailbox { Mailbox {} }

const posted = tasks.Notify.new()
pub const reported = tasks.Notify.new()

fn Mailbox.post(edit self, take saved: Saved) {
  @latest = saved
  posted.wake_all()
}

fn Mailbox.has_post(self) -> Bool { @latest is not none }
fn Mailbox.collect(edit self) -> Saved? { @latest.take() }

fn Mailbox.report(edit self, has_failed: Bool) {
  @has_failed = has_failed
  reported.wake_all()
}

fn Mailbox.is_failing(self) -> Bool { @has_failed }

// Tries to save each change, until the task is canceled.
pub fn keep_up(edit file: SaveFile, path: Path) {
  var tried = copy file.body
  while posted.wait_until(() => Autosave.has_post()) and not tasks.is_canceled() {
    latest = bytes.encode(Autosave.collect() else panic("only this task collects"))
    if latest != tried {
      has_failed = {
        file.write(path, latest)
        false
      } catch _ {
        true
      }

      Autosave.report(has_failed)
      tried = latest
    }

    _ = tasks.sleep(pause)
  }
}

// Stands between the view and the terminal, so that the terminal never gets in the way of a save.
pub data SaveFirst {}

pub SaveFirst is ScreenIo {
  forward size, palette, is_full_screen, hold, release, draw, read, wait_for_resize, suspend

  // After a signal this only resets modes, as leaving the full screen will do after the last save.
  // On a terminal that has stalled, it would block until the time to stop had run out.
  fn write(self, text: Str) {
    if not tasks.is_canceled() { ScreenIo.write(text) }
  }
}
