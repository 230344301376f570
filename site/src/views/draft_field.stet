// A text field for a number, which refuses a bad entry in its own words. It's tied to a draft,
// since without one the page would say only "This isn't valid".
import widgets/toasts

// Stet can't make a draft of a type parameter, so the caller keeps it. It passes the draft as
// `value`, reads it in `typed`, and sets it in `on.show`.
pub view DraftField<T: Copy + Owned + Equal>(
  label: Str,
  allowed: Str,
  saved: T,
  typed: fn() -> T?,
  on.show: T,
  on.enter: T,
  ...input,
) {
  task follow_job {
    restart on saved

    on.show(saved)
  }

  fn enter() {
    if typed() is some(entered) { return on.enter(entered) }
    toasts.show("{label}: Enter {allowed}.", kind: :error)
    on.show(saved)
  }

  <label>{label} <input on.change={enter()} .../></label>
}
