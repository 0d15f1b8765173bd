// The page's state: the saved sheets, the open one with its history, and how that's shown.
import storage
import extra/undo
import widgets/toasts
import ./rules/calculation { Calculation }
import ./rules/draft { Draft }
import ./rules/measures { Measure }
import ./rules/sheet { Sheet, lines_of }
import ./rules/shelf { Saved, Shelf }
import ./rules/stage { Stage }
import ./rules/units { Units }

pub const shelf_key = "shelf"

// Only rescue.stet has any need of the slot itself. Others read `all_sheets`.
pub live stored = storage.slot(shelf_key, Shelf.of_samples(), on.outside_change: catch_up())
live last_opened = storage.slot("last-opened", 0)
live shows_inches = storage.slot("shows-inches", false)
live shows_trimming = storage.slot("shows-trimming", false)

pub live all_sheets = @stored.value
pub var open_id = @all_sheets.find_or_first(@last_opened.value).id
pub var draft = draft_of(@all_sheets.find_or_first(@open_id))
pub live units = if @shows_inches.value { Units.imperial } else { Units.metric }
pub live stage = if @shows_trimming.value { Stage.trimming } else { Stage.throwing }

var history = undo.History<Text>.new()
pub live can_undo = @history.can_undo()
pub live can_redo = @history.can_redo()

// The history of each sheet that's been left, with the text that it leads up to.
type Past { text: Text, history: undo.History<Text> }
var pasts = Map<Int, Past>()

// It's 0 until a line has been chosen.
pub var current_line = 0

pub live sheet = Sheet.read(@draft.text)
pub live calculation = Calculation(@sheet.measurements)
pub live plan = @draft.last_good?.plan
pub live current_measure = @sheet.entry_at(@current_line)?.measure()
pub live is_stale = not @draft.problems.is_empty()

// What the sheet asks the pot to hold, or else what it happens to hold.
pub live capacity = if @calculation.request is some(request) {
  some(request.volume)
} else if @is_stale {
  none
} else {
  @plan?.capacity()
}

fn draft_of(saved: Saved) -> Draft { Draft(saved.text, good_text: saved.good_text) }

// If another tab has changed the sheet since it was left, Undo would erase that tab's work.
fn history_of(saved: Saved) -> undo.History<Text> {
  match @pasts.get(saved.id) {
    some(past) if past.text == saved.text => past.history
    else => undo.History<Text>.new()
  }
}

fn as_saved() -> Saved {
  Saved { id: @open_id, text: @draft.text, good_text: @draft.last_good?.text else @draft.text }
}

pub fn open(id: Int) {
  saved = @all_sheets.find_or_first(id)
  if saved == as_saved() { return }

  @pasts[@open_id] = Past { text: @draft.text, history: @history }
  @open_id = saved.id
  @draft = draft_of(saved)
  @current_line = 0
  @history = history_of(saved)
  keep_step_open.stop()
  @last_opened.set(saved.id)
}

// The sheet that's open may have been deleted, or changed in another tab.
fn catch_up() { open(@open_id) }

pub fn add_sheet(text: Str, good_text: Text? = none) {
  open(@stored.change(it => it.add(text, good_text else text)))
}

pub fn duplicate() {
  saved = as_saved()
  add_sheet(saved.text, good_text: saved.good_text)
}

pub action delete() {
  overlap if running

  (id, title) = (@open_id, @sheet.title())
  removed = @stored.change(it => it.remove(id)) else return
  catch_up()
  if await toasts.show_with_button("Deleted “{title}”.", "Bring it back") {
    @stored.change(it => it.put(removed))
    open(id)
  }
}

// Changes the sheet, as one step for Undo.
pub fn write(text: Str) {
  keep_step_open.stop()
  if text == @draft.text { return }
  @history.record(@draft.text)
  show(text)
}

// The same, except that a burst of typing or the drag of a slider is all one step.
pub fn keep_writing(text: Str) {
  if text == @draft.text { return }
  if keep_step_open.running { show(text) } else { write(text) }
  keep_step_open()
}

action keep_step_open() {
  restart if running

  await sleep(1s)
}

pub fn step_back() {
  var text = copy @draft.text
  keep_step_open.stop()
  if @history.undo(edit text) { show(text) }
}

pub fn step_forward() {
  var text = copy @draft.text
  keep_step_open.stop()
  if @history.redo(edit text) { show(text) }
}

fn show(text: Str) {
  picked = @sheet.entry_at(@current_line)
  @draft.rewrite(text)

  // A clay's note may have come or gone above the line that's picked.
  if picked is some(entry) {
    moved = @sheet.entries_in(entry.section).first_where(it => it.name == entry.name)
    @current_line = moved?.line else @current_line
  }

  saved = as_saved()
  @stored.change(it => it.put(saved))
}

pub fn choose_units(chosen: Units) { @shows_inches.set(chosen is :imperial) }

pub fn choose_stage(chosen: Stage) { @shows_trimming.set(chosen is :trimming) }

pub fn choose_line(line: Int) { @current_line = line }

// A measurement that isn't on the sheet leads to its section, where it can be added.
pub fn choose_measure(measure: Measure) {
  line = @sheet.entry_for(measure)?.line else @sheet.headings.get(measure.section) else return
  reveal_line(line)
}

pub fn reveal_line(line: Int) {
  @current_line = line
  Window.scroll_into_view("line-{line}")
}

// Puts the caret at the end of a line, ready to change it.
pub fn go_to_line(line: Int) {
  lines = lines_of(@draft.text)
  Window.focus("sheet")
  Window.place_caret("sheet", lines[..line].join("\n"))
  reveal_line(line)
}
