// A night's lamp, which shows the best result there.

// From worst to best.
pub table Lamp | rank: Int {
  // The street has never fallen asleep.
  lit          | 0
  // It has, but only on trays that a hint helped.
  out          | 1
  star         | 2
}

// Returns the lamp once the street has fallen asleep on a tray.
pub table Lamp.after_sleep(self, is_helped: Bool) -> Lamp {
  :star | _     => :star
  _     | false => :star
  _     | true  => :out
}
