// What a number field says when it refuses an entry.
import browser
import widgets/toasts

// Each number field has one of these as its `data-takes`, to match the type of its value.
pub const takes_count = "Enter a whole number from 1 to 1,000,000."
pub const takes_weight = "Enter a number from 0.1 to 1,000,000, with at most one decimal place."

pub const takes_weight_or_zero =
  "Enter a number from 0 to 1,000,000, with at most one decimal place."

pub const takes_percent = "Enter a number from 0 to 100, with at most two decimal places."

// Stet reads the entry, in the person's own digits and decimal mark, and marks the field if it
// doesn't fit. It then shows the field's message, which this rewords first.
pub fn explain_refusal(change: browser.Event?) {
  field = change?.target?.as<HTMLInputElement>() else return
  takes = field.get_attribute("data-takes") else return
  if field.validity.valid { return }

  field.set_custom_validity(takes)

  // A blank is put back with no message of Stet's.
  if field.value.is_blank() { toasts.show("That can't be blank. {takes}", kind: :error) }
}
