// Who gets the Undo and Redo keys. They're the sheet's wherever the focus is, except in the Ball
// field while a weight is being typed. There they're left to the browser, and kept to that field.
import browser
import ./desk

// It's true from a weight's first key until it's tried, even if another sheet is opened meanwhile.
var is_typing_weight = false

pub fn note_weight_typed() { @is_typing_weight = true }

pub fn note_weight_tried() { @is_typing_weight = false }

// The Ball field hears a key first, and can keep it from reaching `give_to_sheet`.
pub fn keep_for_weight(press: KeyEvent) {
  if @is_typing_weight and (press.ctrl or press.meta) { press.stop_propagation() }
}

// A field's own Undo knows nothing of what the buttons have changed, so the page takes its keys.
pub fn give_to_sheet(press: KeyEvent) {
  if press.alt or not (press.ctrl or press.meta) { return }
  match (press.key.lower_ascii(), press.shift) {
    ("z", false) => desk.step_back()
    ("z", true) | ("y", false) => desk.step_forward()
    else => return
  }

  press.prevent_default()
}

// The browser has one Undo for all of a page's fields. When the one that has the focus has no more
// typing to take back, its keys or its menu would go on to another's.
pub fn refuse_stray_undo(event: Event) {
  change = event.as<InputEvent>() else return
  is_stray = change.target?.as<Element>()?.id != document.active_element?.id
  if is_stray and change.input_type is "historyUndo" | "historyRedo" { change.prevent_default() }
}
