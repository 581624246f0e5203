// Asking before a change whose cost may itself change while the question is open.
import calls
import widgets/dialog

// Whether to go ahead. It fetches the warning again after each yes, and asks again if that has
// changed. It doesn't ask while there's nothing to warn of.
pub fn is_sure(
  question: Str,
  accept: Str,
  current_warning: fn() -> Text fails calls.CallError,
  decline: Str? = none,
) -> Bool {
  var accepted = ""
  loop {
    warning = await current_warning()
    if warning.is_empty() or warning == accepted { return true }

    is_accepted = await dialog.confirm(
      question,
      detail: warning,
      accept: accept,
      decline: decline,
      is_destructive: true,
    )
    if not is_accepted { return false }
    accepted = warning
  }
}
