// Saves the game while it's played. That's a task of its own, so no key waits for the disk.
import screen_io { ScreenIo }
import tasks
import ../app { Saved }
import ./saved_game { SavedGame }

// A key that's held down makes one save in this time.
const pause = 100ms

// What the screen and the saving task tell each other.
pub shared port Autosave = Mailbox {
  post,
  has_work,
  collect,
  request_save,
  is_save_requested,
  answer_request,
  report,
  is_failing,
}

pub type Mailbox {
  // The game as it stands, unless it has been collected since it was last shown.
  latest: Saved? = none,
  // The screen is waiting for a save, which is to be tried at once, even if nothing has changed.
  is_save_requested: Bool = false,
  // The last save that was tried didn't work.
  is_failing: Bool = false,
}

pub fn Mailbox.new() -> Mailbox { Mailbox {} }

// The first two wake the saving task, and the others wake the screen.
const work_arrived = tasks.Notify.new()
const requested = tasks.Notify.new()
const answered = tasks.Notify.new()
pub const reported = tasks.Notify.new()

fn Mailbox.post(edit self, take saved: Saved) {
  @latest = saved
  work_arrived.wake_all()
}

fn Mailbox.has_work(self) -> Bool { @latest is not none or @is_save_requested }
fn Mailbox.collect(edit self) -> Saved? { @latest.take() }

fn Mailbox.request_save(edit self) {
  @is_save_requested = true
  work_arrived.wake_all()
  requested.wake_all()
}

fn Mailbox.is_save_requested(self) -> Bool { @is_save_requested }

fn Mailbox.answer_request(edit self) {
  @is_save_requested = false
  answered.wake_all()
}

fn Mailbox.report(edit self, is_failing: Bool) {
  @is_failing = is_failing
  reported.wake_all()
}

fn Mailbox.is_failing(self) -> Bool { @is_failing }

// Tries to save each change to the game, until the task is canceled.
pub fn keep_up(edit save: SavedGame) {
  while work_arrived.wait_until(() => Autosave.has_work()) and not tasks.is_canceled() {
    // A request that comes during this save may follow a newer move, so it waits for the next.
    is_save_requested = Autosave.is_save_requested()
    has_changed = Autosave.collect() is some(saved) and save.update(saved)
    if is_save_requested or has_changed {
      Autosave.report(is_failing: save.try_write() is not none)
    }

    if is_save_requested { Autosave.answer_request() }
    _ = requested.wait_until(pause, () => Autosave.is_save_requested())
  }
}

// Stands between the view and the terminal, so that the terminal never gets in the way of a save.
pub data SaveFirst {}

pub SaveFirst is ScreenIo {
  forward size, palette, is_full_screen, hold, release, draw, read, wait_for_resize

  // A game that's stopped by Ctrl-Z may never run again. It stops whether or not the save works.
  fn suspend(self) -> ScreenIo.suspend {
    Autosave.request_save()
    if not answered.wait_until(() => not Autosave.is_save_requested()) { return :canceled }
    ScreenIo.suspend()
  }

  // After a signal this only resets modes, as leaving the full screen will do after the last save.
  // On a terminal that has stalled, it would block until the time to stop had run out.
  fn write(self, text: Str) {
    if not tasks.is_canceled() { ScreenIo.write(text) }
  }
}
