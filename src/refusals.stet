// Why a book refuses a change, and what the clerk is told.
import error

pub type Refusal =
  | future_date
  | book_is_full
  | broken_chain
  | grantor_not_owner  // A transfer is from someone who owns none of the plot.
  | share_too_large
  | before_last_deed
  | duplicate_deed
  | no_such_deed
  | later_deed_same_day
  | addressee_not_owner  // A change of address is for someone who owns none of the plot.

// The two refusals of someone who isn't an owner share a code, and differ in their messages.
pub fn Refusal.to_error(self) -> error.Error {
  match self {
    :future_date => error.bad_request("the deed's date is in the future", code: "future_date")
    :book_is_full => error.conflict("the plot has as many deeds as it may", code: "too_many_deeds")
    :broken_chain => error.conflict("the plot's chain of title is broken", code: "broken_chain")
    :grantor_not_owner =>
      error.conflict("the grantor isn't the plot's current holder", code: "not_holder")
    :share_too_large => error.conflict("the grantor owns less than that", code: "share_too_large")
    :before_last_deed => error.conflict("the plot has a later deed", code: "before_last_deed")
    :duplicate_deed => error.conflict("that deed is already in the chain", code: "duplicate_deed")
    :no_such_deed => error.not_found("the plot has no such deed")
    :later_deed_same_day => error.conflict(
      "the chain has later deeds of that day: void those first, last to first, and enter them again in order",
      code: "later_deed_same_day",
    )
    :addressee_not_owner =>
      error.conflict("that isn't one of the plot's current owners", code: "not_holder")
  }
}
