// Undo's two limits: how far back it goes, and what another tab does to it. Its keys are in
// keys.tests.
import random
import test_tabs { BrowserTab, css, open_tab, wait }
import ./testing/tab_helpers { enter, open_parts }

with test_tabs

// Asks for a new job in place of the mended swap.
fn ask_to_replace() -> BrowserTab {
  tab = open_tab("/")
  for control in ["Balance at minute 32", "Examples", "New job"] { tab.click(control) }
  tab
}

test "the Replace dialog gives both of Undo's limits" {
  expect ask_to_replace().is_visible(
    "Undo can bring it back until you leave this page. But Undo goes back 200 changes at most, and starts over if another tab changes the job. To keep it, use Save first."
  )
}

test "Replace and 199 more changes can all be undone, and one more is too many" {
  set_time_limit(120s)
  changes = each(199, 200)
  tab = ask_to_replace()
  tab.click("Replace")
  tab.click("Parts and limits")
  for _ in 0..changes { tab.click("The starting balance was measured") }
  for _ in 0..200 { tab.click("Undo") }
  tab.click("Plan")
  expect tab.is_disabled("Undo")
  expect tab.count(css(".clip")) == if changes == 199 { 11 } else { 0 }
}

test "two tabs share the job, and neither can undo the other's work" {
  (first, second) = (open_tab("/"), open_tab("/"))
  first.click("Pull pin, minute 32 to 34")
  enter(first, "Minutes", "1")
  second.click("Pull pin, minute 32 to 33")
  second.click("Delete clip")
  expect first.count(css(".clip")) == 9 and first.count(css(".editor")) == 0
  expect first.is_disabled("Undo")
}

const undo_lost = "Another tab changed the job, so this tab's earlier changes can't be undone."

test "a tab says so when another's change takes away its Undo, for as long as it goes unread" {
  first = ask_to_replace()
  (second, idle) = (open_tab("/"), open_tab("/"))
  first.click("Replace")
  first.hide()
  second.click("Add to Pin")
  second.click("Add Insert pin")
  wait(10m)
  first.show()
  wait(1m)
  expect first.is_visible(undo_lost) and first.is_disabled("Undo")
  expect not second.is_visible(undo_lost) and not idle.is_visible(undo_lost)
}

test "two tabs that take turns don't pile up those notices" {
  tabs = [open_parts(), open_parts()]
  for turn in 0..6 { tabs[turn % 2].click("The pin is in at the start") }
  wait(1s)
  expect tabs.all(tab => tab.count(css(".toast"), showing: undo_lost) == 1)
}

type Move = change | undo | redo

test "however three tabs take turns, each can undo all of its changes, or is told that it can't" {
  set_time_limit(120s)
  tabs = List.filled_by(3, _ => open_parts())
  var dice = random.new(each(1, 2, 3)), undoable = [0; 3], redoable = [0; 3]
  for _ in 0..60 {
    (who, move) = (dice.below(3), Move.all[dice.below(3)])
    match move {
      :change => {
        tabs[who].click("The pin is in at the start")
        (undoable[who], redoable[who]) = (undoable[who] + 1, 0)
      }
      :undo if undoable[who] > 0 => {
        tabs[who].click("Undo")
        (undoable[who], redoable[who]) = (undoable[who] - 1, redoable[who] + 1)
      }
      :redo if redoable[who] > 0 => {
        tabs[who].click("Redo")
        (undoable[who], redoable[who]) = (undoable[who] + 1, redoable[who] - 1)
      }
      else => continue
    }

    for at, tab in tabs {
      is_told = tab.screen().contains("Another tab changed the job")
      expect is_told == (at != who and undoable[at] > 0)
      if is_told { tab.click("Dismiss") }
      if at != who { (undoable[at], redoable[at]) = (0, 0) }
      expect tab.is_enabled("Undo") == (undoable[at] > 0)
    }
  }
}
