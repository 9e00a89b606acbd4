// The file that holds a plan for a later run to revise.
import codec
import json { Json }
import sha256
import ./consultation { Consultation }
import ./plan { Draft, Edition, Plan }

pub const file_name = "plan.json"

data Contents { event: Consultation, draft: Draft, edition: Edition }
Contents is Json { is_saved = true }

// Damage can leave a plan that keeps the rules, but isn't the one that was printed.
data Envelope { sha256: Text, plan: json.RawJson }
Envelope is Json { is_saved = true }

fn checksum(contents: json.RawJson) -> Text { codec.hex(sha256.sha256(contents.text())) }

fn seal(contents: Contents) -> Text {
  raw = json.encode_raw(contents)
  json.encode(Envelope { sha256: checksum(raw), plan: raw })
}

pub fn encode(plan: Plan) -> Text {
  seal(Contents { event: plan.event, draft: plan.draft, edition: plan.edition })
}

// Returns none if the file is damaged.
pub fn decode(file: [u8]) -> Plan? {
  envelope = json.decode_saved<Envelope>(file) catch _ { return none }
  if envelope.sha256 != checksum(envelope.plan) { return none }
  saved = json.decode_saved<Contents>(envelope.plan.text()) catch _ { return none }
  Plan.of_edition(saved.event, saved.draft, saved.edition)
}
