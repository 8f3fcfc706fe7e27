// The error that a caller gets for each way in which a deal can refuse a request.
import error
import ./deals { Refusal }

pub fn to_error(refusal: Refusal) -> error.Error {
  match refusal {
    :closed => error.conflict("The deal is closed.", code: "closed")
    :not_next_draft(next) =>
      error.conflict("The next draft is number {next}.", code: "not_next_draft")
    :not_last_draft =>
      error.conflict("Only the last draft can be withdrawn.", code: "not_last_draft")
    :other_version =>
      error.conflict("That isn't the draft's current version.", code: "other_version")
    :too_many_drafts => error.conflict("The deal has too many drafts.", code: "too_many_drafts")
    :no_drafts => error.conflict("The deal has no drafts.", code: "no_drafts")
    :unknown_position(id) =>
      about(id, error.bad_request("isn't in the playbook", code: "unknown_position"))
    :missing_clause(id) =>
      about(id, error.bad_request("was in the last draft, so it's needed", code: "missing_clause"))
    :unsettled(id) => about(id, error.conflict("isn't settled", code: "unsettled"))
  }
}

fn about(clause_id: Str, failure: error.Error) -> error.Error {
  error.with_field(failure, "positions.{clause_id}")
}
