// A plan, written so that it can follow the # of a link.
import codec
import json
import ./plan { Plan }

pub const prefix = "plan="

pub fn write(plan: Plan) -> Text { prefix + codec.base64_url(json.encode(plan)) }

// This is none for a link that was cut short, and for a plan that breaks the game's limits.
pub fn read_plan(fragment: Str) -> Plan? {
  bytes = try codec.from_base64_exact(try fragment.strip_prefix(prefix), codec.base64_url_safe)
  json.try_decode<Plan>(try bytes.utf8())
}

test "any plan reads back from its link" (plan: Plan) { expect read_plan(write(plan)) == plan }
