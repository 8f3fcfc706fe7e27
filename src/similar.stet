// Which deals a report covers.
import json { Json }
import server/http
import ./deals { Details, Value }
import ./names
import ./playbook { Slug, Title }

// A deal is similar if it passes each filter that's given. Reports repeat these, so that a caller
// can see when a misspelled one was ignored.
pub data Similar {
  kind: Slug? = none,
  counterparty: Title? = none,
  min_value: Value? = none,
  max_value: Value? = none,
}

pub Similar is http.Query
pub Similar is Json

pub fn Similar.includes(self, deal: Details) -> Bool {
  // The reports' claims call this too, so only this claim would notice a mistake in it.
  claim result
    == ((@kind is none or @kind == deal.kind)
      and (@counterparty is not some(name) or names.key(name) == names.key(deal.counterparty))
      and (@min_value is not some(least) or (deal.value is some(value) and value >= least))
      and (@max_value is not some(most) or (deal.value is some(value) and value <= most)))

  if @kind is some(kind) and deal.kind != kind { return false }
  if @counterparty is some(name) and names.key(name) != names.key(deal.counterparty) {
    return false
  }

  value = deal.value else return @min_value is none and @max_value is none
  (@min_value else value) <= value <= (@max_value else value)
}
