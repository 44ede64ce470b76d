// What the worker can find wrong with the line.

pub type Source = infeed | machine(Size)

// Trouble with staging leaves the old settings in use, so it needn't stop the line. A machine is
// only found overdue once the line has stopped.
pub table Trouble  | stops_line: Bool | words: Str {
  refused_settings | false            | "refused the new settings"
  unprepared       | false            | "didn't confirm the new settings in time"
  wrong_settings   | false            | "confirmed other settings than it was sent"
  refused_command  | true             | "refused a command"
  silent           | true             | "didn't answer"
  jammed           | true             | "jammed"
  stalled          | true             | "stopped moving items"
  restarted        | true             | "restarted, and lost its counter and any new settings"
  overdue          | true             | "was overdue when the line stopped"
}

pub data Fault { source: Source, trouble: Trouble }

// Something is wrong with it that's more than trouble with staging.
pub spec fn is_faulty(faults: [Fault], source: Source) -> Bool {
  any fault in faults {
    fault.source == source
      and fault.trouble is not :refused_settings | :unprepared | :wrong_settings
  }
}

pub fn is_silent(faults: [Fault], source: Source) -> Bool {
  faults.has(Fault { source, trouble: :silent })
}
