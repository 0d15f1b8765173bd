// Sizes the pot for a ball that's already been weighed out.
import ../commands
import ../desk
import ../rules/units { Units }
import ../rules/weight { read_grams }
import ../undo_keys

type Refusal = unreadable | no_pot

// These outlast the view, which starts over with each sheet and when a tablet is turned.
var weight = ""
var refusal: Refusal? = none

task forget_refusal {
  restart on desk.open_id, desk.draft.text

  @refusal = none
}

fn wording(why: Refusal, units: Units) -> Text {
  match why {
    :unreadable =>
      "That weight can’t be read. Give one above zero, with a unit, as in {example(units)}."
    :no_pot => "No pot has that ball, with the other sizes on this sheet."
  }
}

fn example(units: Units) -> Text { units.either("600 g", "1 lb 4 oz") }

pub view BallForm() {
  fn fit() {
    if desk.is_stale { return }
    undo_keys.note_weight_tried()
    @refusal = match read_grams(@weight) {
      none => :unreadable
      some(grams) => if commands.fit_to_ball(grams) { none } else { :no_pot }
    }

    if @refusal is not none { Window.scroll_into_view("ball-refusal") }
  }

  <form class="ball-form" on.submit={fit()}>
    <label for="ball">"Ball"</label>
    <input
      id="ball"
      placeholder={example(desk.units)}
      autocomplete="off"
      autocapitalize="off"
      aria-invalid={@refusal is not none}
      aria-describedby="ball-refusal"
      value={edit @weight}
      on.input={
        @refusal = none
        undo_keys.note_weight_typed()
      }
      on.keydown={undo_keys.keep_for_weight(event)}
    />
    <button class="small" disabled={desk.is_stale}>"Fit the pot"</button>
    <p id="ball-refusal" role="status">
      if @refusal is some(why) { {wording(why, desk.units)} }
    </p>
  </form>
}
