// Asking a member before a step of theirs closes their offer.
import widgets/dialog
import ../../src/closing { Closing }

pub fn warning(cost: Closing) -> Text {
  requests = cost.requests.with_noun("request", "requests")
  "Your offer of {cost.species_name} would close for good, and {requests} would end."
}

// Returns whether to go on. If no offer would close, it asks nothing.
pub fn agrees(closing: Closing?, title: Str, accept: Str, advice: Str = "") -> Bool {
  cost = closing else return true
  await dialog.confirm(
    title,
    detail: "{warning(cost)} {advice}".trim(),
    accept: accept,
    is_destructive: true,
  )
}
