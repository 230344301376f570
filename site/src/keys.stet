// The keyboard shortcuts.
import widgets/shortcuts { Command }
import ./clips
import ./job
import ./playback

pub type Shortcut = play | delete | undo | redo

pub live commands: List<Command<Shortcut>> = [
  Command { id: Shortcut.play, label: "Play or pause", keys: "p" },
  Command { id: Shortcut.delete, label: "Delete the selected clip", keys: "delete" },
  Command { id: Shortcut.undo, label: "Undo", keys: "mod+z" },
  Command { id: Shortcut.redo, label: "Redo", keys: "mod+shift+z" },
]

pub fn run(shortcut: Shortcut) {
  match shortcut {
    :play => playback.play_or_pause()
    :delete => if job.selected is some(clip) { clips.remove(clip.id) }
    :undo => job.step_back()
    :redo => job.step_forward()
  }
}
