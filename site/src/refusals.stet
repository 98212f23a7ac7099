// Keeps every refusal in the page's language.
import browser
import locale
import messages
import notices

table Say   | text: Literal? {
  bad_email | `Enter an email address, such as name@example.com.`
  bad_date  | `Enter a full date.`
  bad_time  | `Enter a full date and a time.`
  bad_other | `This isn't valid.`
}

Say is translated

// Stet shows the browser's own message for a field that fails the browser's tests, and that's in
// the browser's language. The tests have to stay, or a half-typed time would be taken for none.
task reword_the_browsers_refusals {
  window.on_submit(
    _ => for field in document.query_selector_all("input") {
      field.set_custom_validity("")
      if is_unfit(field.validity) { field.set_custom_validity(say(refusal_for(field.type))) }
    },
    capture: true,
  )

  // Otherwise a screen reader would call a corrected field invalid.
  window.on_input(
    event => if event.target?.as<HTMLInputElement>() is some(field) {
      field.set_custom_validity("")
    },
    capture: true,
  )
}

// Stet has words of its own for a field that's just empty.
fn is_unfit(validity: ValidityState) -> Bool {
  validity.bad_input or not (validity.valid or validity.value_missing)
}

table refusal_for(field_type: Str) -> Say {
  "email"          => :bad_email
  "date"           => :bad_date
  "datetime-local" => :bad_time
  else             => :bad_other
}

// Stet doesn't translate one that's already showing. A new press gives it in the new language.
task dismiss_refusals_in_the_other_language {
  restart on locale.language()

  for notice in notices.all {
    // A warning that something may or may not have been saved matters more than its language.
    if not notice.is_status and notice.kind is not :uncertain { notice.choose(:dismiss) }
  }
}
