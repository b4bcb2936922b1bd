// The workshop's one draft, which the browser keeps between visits. It's kept as the code that its
// link would have, so it's read back by the same checks.
import storage
import ./world/link { read_plan, write_plan }
import ./world/made { Made }

// The bar says when a save has failed, since the notice would cover a phone's tools.
live saved = storage.slot<Text>("draft", "", shows_notice: false)

pub live has_failed = @saved.has_failed
pub live kept_plan = read_plan(@saved.value)

pub fn keep(draft: Made) { @saved.set(write_plan(draft.plan)) }

// There's none if it's damaged, or if the workshop would have refused it.
pub fn find() -> Made? { Made.of(try @kept_plan) }
