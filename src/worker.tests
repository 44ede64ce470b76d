// This needs the worker's private parts. Its other tests are in tests/worker/, by subject.
import ./controls { Alarm }
import ./ledger { Counters }
import ./tests/sketches { Sketch, busy_line, plan_of }

test "a restarted machine's counter isn't trusted again when its alarm goes" {
  plan = plan_of(Sketch { ..busy_line, others: [] })
  start = Start.fresh(plan)
  var worker = Worker.new(plan, start, patience: 1s)
  worker.ledger.admit(2)
  worker.take_in(0, Reading { counters: Counters { handled: 1 }, alarm: :restarted })

  alarm = each<Alarm?>(none, :jammed)
  worker.take_in(0, Reading { counters: Counters { handled: 2 }, alarm })
  expect worker.ledger.places == [:on_line(0), :on_line(0)]
}
