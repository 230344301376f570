// The keyboard shortcuts.
import widgets/shortcuts { Command }
import ./clips
import ./job
import ./playback
import ./typing

pub type Shortcut = play | delete | undo | redo

pub live commands: List<Command<Shortcut>> = [
  Command { id: Shortcut.play, label: "Play or pause", keys: "p" },
  Command { id: Shortcut.delete, label: "Delete the selected clip", keys: "delete" },
  Command { id: Shortcut.undo, label: "Undo", keys: "mod+z" },
  Command { id: Shortcut.redo, label: "Redo", keys: "mod+shift+z" },
]

var listener = shortcuts.Listener()

pub fn press(event: KeyEvent) {
  // The listener would leave Undo and Redo to a field, and the browser's own are turned off there.
  key = KeyEvent { ..event, in_text_field: event.in_text_field and not (event.ctrl or event.meta) }
  shortcut = @listener.press(key, @commands) else return
  match shortcut {
    :play => playback.play_or_pause()
    :delete => if job.selected is some(clip) { clips.remove(clip.id) }
    :undo => if typing.is_under_way { typing.take_back() } else { job.step_back() }
    :redo => if not typing.is_under_way { job.step_forward() }
  }
}
