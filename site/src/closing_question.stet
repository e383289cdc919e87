// Taking a step that could close the member's offer, and asking them first.
import widgets/dialog
import ../../src/closing { Closing, Retreat }

// The warning about an offer goes between `lead` and `advice`.
pub data Question {
  title: Str,
  accept: Str,
  lead: Str = "",
  advice: Str = "",
  is_always_asked: Bool = false,  // even if no offer would close
}

// Fetches what the retreat would close, and asks. Unless the member cancels, it gives that to
// `take_step`, which has to pass it on to the server.
pub fn ask_first<E>(
  species_id: Text,
  retreat: Retreat,
  question: Question,
  take_step: fn(Closing?) fails E,
) {
  closing = await Server.closing.preview(species_id, retreat)
  if closing is not none or question.is_always_asked {
    is_agreed = await dialog.confirm(
      question.title,
      detail: "{question.lead} {closing.map(warning) else ""} {question.advice}".trim(),
      accept: question.accept,
      is_destructive: true,
    )
    if not is_agreed { return }
  }

  await take_step(closing)
}

fn warning(closing: Closing) -> Text {
  requests = closing.requests.with_noun("request", "requests")
  "Your offer of {closing.species_name} would close for good, and {requests} would end."
}
