// Writes a statement out.

import json { Json }
import ./royalties { Statement }
import ./summary { Summary, summarize }

data Document is Json { summary: Summary, statement: Statement }

pub fn as_json(take statement: Statement) -> Text {
  json.pretty(json.encode(Document { summary: summarize(statement), statement })) + "\n"
}
