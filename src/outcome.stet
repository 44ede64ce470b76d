// How a run left the line. The report is worded from this alone, and a stop is saved and resumed in
// the same shape, so that its report can be had again.
import ./faults { Fault }
import ./ledger { Place }

pub table Ending | is_stop: Bool {
  changed_over   | false
  called_off     | false  // The line goes on with the old product.
  stopped        | true   // after a fault
  interrupted    | true   // The worker was canceled, and stopped the line.
}

pub data Outcome {
  ending: Ending,
  faults: List<Fault> = [],
  places: List<Place>,   // for each item that's been admitted, in order
  switched: List<Bool>,  // for each machine, whether it's known to be set for the new product
  made_up: Size = 0,     // how many items have been added to the old batch
}

pub type Stop = Outcome where it.ending.is_stop

// The claims and tests about a stop go by this column too, so it's pinned here.
claim every ending: Ending { ending.is_stop == (ending is :stopped | :interrupted) }

// Returns none if the line was left running.
pub fn Outcome.stop(self) -> Stop? {
  claim (result is not none) == @ending.is_stop
  claim if result is some(stop) { stop == self }

  Stop.of(self)
}
