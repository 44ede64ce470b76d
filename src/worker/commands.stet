// How the worker sends its commands, and notes their answers.
part of worker

// A machine switches only after every old item upstream has passed through it or left the line.
spec fn Worker.may_send(self, machine: Int, command: Command) -> Bool {
  old_items = @start.old_items
  command is not :switch
    or (old_items <= @ledger.places.size
      and every at in 0..old_items { is_past(@ledger.places[at], machine) })
}

fn Worker.send(self, machine: Size, command: Command) -> Answer {
  proved require @may_send(machine, command)
  claim before Controls.send(asked, sent) { asked == machine and identical(sent, command) }

  controls.send(machine, command)
}

fn Worker.order(edit self, machine: Size, command: Command) {
  proved require @may_send(machine, command)
  claim before Controls.send(asked, sent) { asked == machine and identical(sent, command) }
  claim if succeeds and command is :switch { has_switched(machine) }
  claim command is :stop or has_sent_no_stop()
  claim if succeeds { not @has_line_fault() }

  answer = under_watch(edit self, worker => worker.send(machine, command))
  @note_answer(:machine(machine), answer)
  @halt_if_needed()

  @watchdog.set_paused(:machine(machine), command is :switch)
}

// Gives all the machines their commands at once. Each has one, or none if it's to be left alone.
fn Worker.order_each(edit self, commands: [Command?], refusal: Trouble = :refused_command) {
  proved require every command in commands {
    command is none | some(:stage(_)) or (command is some(:discard) and refusal.stops_line)
  }

  claim before Controls.send(machine, sent) {
    commands.get(machine) is some(some(command)) and identical(sent, command)
  }

  answers = under_watch(edit self, worker => tasks.map_index(commands.size, machine => {
    if commands[machine] is some(command) { worker.send(machine, command) } else { :done }
  }))

  prove every controls.send(machine, sent) returned answer {
    answers.get(machine) == answer
      and commands.get(machine) is some(some(command))
      and identical(sent, command)
  }

  @note_answers(answers, refusal)
}

// Makes a call to the running line with the lookout on watch, and takes in what that saw. Each
// caller notes the answer itself, since its proof has to tie that to the call that it made. Until
// then the claims on every method don't hold, so this isn't one.
fn under_watch<T: Owned>(edit worker: Worker, call: fn(Worker) -> T) -> T {
  (answer, watch) = lookout.during(worker.watchdog, () => call(worker))
  worker.take_in_watch(watch)
  answer
}

// Takes an answer from each machine.
fn Worker.note_answers(edit self, answers: [Answer], refusal: Trouble = :refused_command) {
  claim every machine, answer in answers {
    if answer is :silent or (answer is :refused and refusal.stops_line) {
      is_faulty(@faults, :machine(machine))
    }
  }

  for machine, answer in answers { @note_answer(:machine(machine), answer, refusal) }
}

fn Worker.note_answer(
  edit self,
  source: Source,
  answer: Answer,
  refusal: Trouble = :refused_command,
) {
  match answer {
    :done => {}
    :refused => @note(source, refusal)
    :silent => @note(source, :silent)
  }
}
