// Undo for an entry that's still being typed. The browser's own undo can't be used in a field that
// shows the job. It replays typing backward on whatever text the page has since put there, which
// makes up values.
import browser

data Entry { field: HTMLInputElement, text_before: Text }

var entry: Entry? = none

pub live is_under_way = @entry is not none

pub fn before_edit(event: TextEvent) {
  match event.input_type {
    "historyUndo" | "historyRedo" => event.prevent_default()
    "insertLineBreak" => {}  // Enter types nothing.
    else => if not @is_under_way {
      field = browser.event_of(event.handle)?.target?.as<HTMLInputElement>() else return
      @entry = Entry { field, text_before: field.value }
    }
  }
}

// A number field goes on showing an entry that it has refused, so that's still there to take back.
pub fn enter() {
  if @entry is some(entry) and entry.field.validity.valid { finish() }
}

pub fn finish() { @entry = none }

// The old text goes in as if it were typed, so that a field that's tied to a draft hears of it.
pub fn take_back() {
  Entry { field, text_before } = @entry else return
  field.select()
  _ = document.exec_command(:insert_text, text_before)
  finish()
}
