// The file that a stop is saved in. It has a line of JSON, and then a line with its checksum.
import crc
import io
import json { Json }
import ./layout { Layout, Name }
import ./recipe { Plan, Settings }
import ./start { Stop }

// A stop, and the plan that its run followed.
data Saved { line: Layout, product: Name, settings: List<Settings>, stop: Stop }

Saved is Json { is_saved = true }

fn checksum(body: [u8]) -> Text { "{crc.crc64(0, body)}\n" }

fn encode(plan: Plan, stop: Stop) -> Text {
  saved = Saved { line: plan.layout, product: plan.product, settings: plan.settings, stop }
  body = json.encode(saved)
  "{body}\n{checksum(body)}"
}

// Fails if the file exists, since that may be another run's stop.
pub fn write(file: Path, plan: Plan, stop: Stop) { io.save_new(file, encode(plan, stop)) }
