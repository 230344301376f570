// Undo for an entry that's still being typed. The browser's own undo can't be used in a field that
// shows the job. It replays typing backward on whatever text the page has since put there, which
// makes up values.
import browser

data Entry { field: HTMLInputElement, text_before: Text }

var entry: Entry? = none

pub live is_under_way = @entry is not none

pub fn before_edit(event: TextEvent) {
  match event.input_type {
    "historyUndo" | "historyRedo" => event.prevent_default()
    "insertLineBreak" => finish()
    else => if not @is_under_way {
      field = browser.event_of(event.handle)?.target?.as<HTMLInputElement>() else return
      @entry = Entry { field, text_before: field.value }
    }
  }
}

pub fn finish() { @entry = none }

pub action take_back() {
  overlap if running

  Entry { field, text_before } = @entry.take() else return
  field.value = text_before

  // A field that's tied to a draft has to hear of its new text.
  _ = await field.dispatch_event(Event("input", bubbles: true))
}
