// The things that can be made to go wrong with a simulated machine, by --fault.
import ./layout { Layout }

pub type Kind =
  | refuse  // it refuses the new settings
  | hang    // it never finishes preparing them
  | garble  // it prepares other settings than it was sent

// As it's written on the command line, such as "capper=hang".
pub data Request { name: Text, kind: Kind }

pub Request is Shown {
  fn text(self) -> Text { "{@name}={@kind.name}" }
}

pub Request is FromText {
  misfit = "must be MACHINE=KIND, where KIND is refuse, hang or garble"

  fn read(text: Str) -> Request? {
    (name, kind) = text.cut_last('=')
    Request { name, kind: try Kind.from_name(try kind) }
  }
}

pub data Defect { machine: Size, kind: Kind }

pub data NoSuchMachine { name: Text }

pub fn locate(requests: [Request], line: Layout) -> List<Defect> {
  requests.map(request => {
    machine = line.find_machine(request.name) else fail NoSuchMachine { name: request.name }
    Defect { machine, kind: request.kind }
  })
}

expect Request.read("a=b=hang") == Request { name: "a=b", kind: :hang }
expect Request.read(each("", "capper", "capper=", "capper=melt")) is none
