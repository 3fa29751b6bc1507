// What can be wrong with a save's file, apart from what the disk reports.

pub table Problem | message: LogLine {
  empty           | "it's empty"
  cut_short       | "it's cut short"
  not_a_save      | "it isn't a save of this game"
  damaged         | "it's damaged"
  in_use          | "it's open in another running game"
  replaced        | "another save has taken its place"
}
