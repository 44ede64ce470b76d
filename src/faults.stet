// What the worker can find wrong with the line.

pub table Trouble  | words: Str {
  refused_settings | "refused the new settings"
  unprepared       | "didn't confirm the new settings in time"
  wrong_settings   | "confirmed other settings than it was sent"
}

pub data Fault { machine: Size, trouble: Trouble }
