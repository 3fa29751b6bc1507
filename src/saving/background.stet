// Saves the game while it's played. That's a task of its own, so no key waits for the disk.
import bytes
import screen_io { ScreenIo }
import tasks
import ../app { Saved }
import ./own_file { OwnFile }

// A key that's held down makes one save in this time.
const pause = 100ms

// What the screen and the saving task tell each other.
pub shared port Autosave = Mailbox {
  post,
  has_work,
  collect,
  set_urgent,
  is_urgent,
  report,
  is_failing,
}

pub type Mailbox {
  // The game as it stands, unless it has been collected since it was last shown.
  latest: Saved? = none,
  // The screen is waiting for a save, which is to be tried at once, even if nothing has changed.
  is_awaited: Bool = false,
  has_failed: Bool = false,
}

pub fn Mailbox.new() -> Mailbox { Mailbox {} }

const posted = tasks.Notify.new()
const urgency_changed = tasks.Notify.new()
pub const reported = tasks.Notify.new()

fn Mailbox.post(edit self, take saved: Saved) {
  @latest = saved
  posted.wake_all()
}

fn Mailbox.has_work(self) -> Bool { @latest is not none or @is_awaited }
fn Mailbox.collect(edit self) -> Saved? { @latest.take() }

fn Mailbox.set_urgent(edit self, is_urgent: Bool) {
  @is_awaited = is_urgent
  posted.wake_all()
  urgency_changed.wake_all()
}

fn Mailbox.is_urgent(self) -> Bool { @is_awaited }

fn Mailbox.report(edit self, has_failed: Bool) {
  @has_failed = has_failed
  reported.wake_all()
}

fn Mailbox.is_failing(self) -> Bool { @has_failed }

// Tries to save each change to the game that was opened, until the task is canceled.
pub fn keep_up(edit file: OwnFile, opened: Saved) {
  // An older save's own bytes differ from these, though nothing has changed.
  var tried = bytes.encode(opened)
  while posted.wait_until(() => Autosave.has_work()) and not tasks.is_canceled() {
    is_urgent = Autosave.is_urgent()
    latest = Autosave.collect().map(saved => bytes.encode(saved)) else tried
    if is_urgent or latest != tried {
      has_failed = {
        file.write(latest)
        false
      } catch _ {
        true
      }

      Autosave.report(has_failed)
      tried = latest
    }

    if is_urgent { Autosave.set_urgent(false) }
    _ = urgency_changed.wait_until(pause, () => Autosave.is_urgent())
  }
}

// Stands between the view and the terminal, so that the terminal never gets in the way of a save.
pub data SaveFirst {}

pub SaveFirst is ScreenIo {
  forward size, palette, is_full_screen, hold, release, draw, read, wait_for_resize

  // A game that's stopped by Ctrl-Z may never run again. It stops whether or not the save works.
  fn suspend(self) -> ScreenIo.suspend {
    Autosave.set_urgent(true)
    if not urgency_changed.wait_until(() => not Autosave.is_urgent()) { return :canceled }
    ScreenIo.suspend()
  }

  // After a signal this only resets modes, as leaving the full screen will do after the last save.
  // On a terminal that has stalled, it would block until the time to stop had run out.
  fn write(self, text: Str) {
    if not tasks.is_canceled() { ScreenIo.write(text) }
  }
}
