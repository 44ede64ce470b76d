// The things that can be made to go wrong with a simulated machine, by --fault.
import ./layout { Item, Layout }

pub table Kind | strikes_at_item: Bool {
  refuse       | false  // it refuses the new settings
  hang         | false  // it never finishes preparing them
  garble       | false  // it prepares other settings than it was sent
  stick        | false  // it refuses to switch
  jam          | true   // it stops with an item in it, and raises an alarm
  stall        | true   // it does the same, but raises no alarm
  silence      | true   // it stops answering, but goes on working
  restart      | true   // it loses its counter and any new settings, but goes on working
}

// As it's written on the command line, such as "capper=hang" or "filler=jam@12".
pub data Request { name: Text, kind: Kind, item: Item? = none }

pub Request is Shown {
  fn text(self) -> Text {
    "{@name}={@kind.name}" + if @item is some(item) { "@{item}" } else { "" }
  }
}

pub Request is FromText {
  misfit = "must be MACHINE=refuse|hang|garble|stick or MACHINE=jam|stall|silence|restart@ITEM"

  fn read(text: Str) -> Request? {
    (name, rest) = text.cut_last('=')
    (word, digits) = (try rest).cut('@')
    kind = try Kind.from_name(word)
    if not kind.strikes_at_item {
      return if digits is none { Request { name, kind } } else { none }
    }

    Request { name, kind, item: try Item.of(try (try digits).to_int()) }
  }
}

// If it has an item, it strikes when the machine starts on that one or a later one.
pub data Defect { machine: Size, kind: Kind, item: Item? = none }

pub data NoSuchMachine { name: Text }

pub NoSuchMachine is Shown {
  fn text(self) -> LogLine { "the line has no machine {@name}" }
}

pub fn locate(requests: [Request], line: Layout) -> List<Defect> {
  requests.map(request => {
    machine = line.find_machine(request.name) else fail NoSuchMachine { name: request.name }
    Defect { machine, kind: request.kind, item: request.item }
  })
}

expect Request.read("a=b=hang") == Request { name: "a=b", kind: :hang }
expect Request.read("a@b=jam@12") == Request { name: "a@b", kind: :jam, item: 12 }
expect Request.read(each("", "capper", "capper=", "capper=melt")) is none
expect Request.read(each("capper=jam", "capper=jam@0", "capper=jam@x", "capper=hang@1")) is none
