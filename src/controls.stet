// What the worker can ask of the line. Every command is safe to repeat, and a stop is final, so a
// command that arrives twice or late does no harm.
import ./ledger { Counters }
import ./recipe { Settings }

pub type Command =
  | stage(Settings)  // prepare these settings, and go on working with the old ones
  | discard          // drop the staged settings
  | switch           // change to the prepared settings, and pause
  | resume           // go on after a switch
  | stop

// The infeed pauses by itself after the last old item.
pub type InfeedCommand = admit_new | stop

pub data Reading {
  counters: Counters = Counters {},
  prepared: Settings? = none,  // the staged settings, once they're ready and also after the switch
  is_switched: Bool = false,
}
