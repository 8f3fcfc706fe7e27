// The JSON bodies that the scenes in src/ and the scripts here have in common. These use none of
// the server's types, so that a test can send what it should refuse, and would notice a renamed
// field.
import json { Json }

data DealBody is Json {
  name: Text,
  kind: Text,
  counterparty: Text,
  value: Int?? = none,
  barred: List<Text>? = none,
}

// Opens or corrects a deal. A field that's none is left out, and a value of `some(none)` is null.
pub fn deal_body(
  name: Str,
  counterparty: Str = "Acme",
  kind: Str = "saas",
  value: Int?? = none,
  barred: List<Text>? = none,
) -> Text {
  json.encode(DealBody { name, kind, counterparty, value, barred })
}

pub data PositionBody is Json { id: Text, grade: Text = "acceptable", wording: Text? = none }

pub fn clause_body(title: Str, positions: List<PositionBody>) -> Text {
  json.object().put("title", title).put("positions", positions).finish()
}

data DraftBody is Json { number: Int, version: Int?, side: Text, positions: Map<Text, Text> }

pub fn draft_body(
  number: Int,
  side: Str,
  positions: Map<Text, Text>,
  version: Int? = none,
) -> Text {
  json.encode(DraftBody { number, version, side, positions })
}

// What the server replies to a duplicate of the deal that has this id.
pub fn duplicate_body(original: Str, had_bars: Bool = false) -> Text {
  advice = if had_bars { " No bars were set, so ask a partner to set them." } else { "" }
  json.object()
    .put("error", "duplicate")
    .put("message", "This deal is already open, as {original}.{advice}")
    .finish()
}

expect deal_body("A") == `{"name":"A","kind":"saas","counterparty":"Acme"}`

expect deal_body("A", "B", "nda", some(none), [])
  == `{"name":"A","kind":"nda","counterparty":"B","value":null,"barred":[]}`
