// Whether a lid can be made, and will sit on its pot. The claims on Pot rest on this.
import ./body { Body }
import ./clearance { are_apart, pinch }
import ./lid
import ./measures { Measure }
import ./message { Message }
import ./profile { width_at }
import ./sizes { Flaw, Flaws, Sizes, least_overlap, least_play }
import ./units { Length }

// What can stop a lid from sliding. `measure` is the line to mark, and the rest are for messages.
table Holder | measure: Measure | piece: Str | hole: Str    | to_widen: Str {
  gallery    | :lid_width       | "lid"      | "an opening" | "the rim’s ledge"
  flange     | :flange          | "flange"   | "a gap"      | "its flange"
}

// A piece of the lid that's `width` across, in a hole that's `room` across.
type Hold { holder: Holder, width: Length, room: Length }

fn Hold.play(self) -> Length { @room - @width }

// It stops at the first check that fails, so that one mistake isn't marked several times.
pub fn check_lid(sizes: Sizes, body: Body) {
  claim if succeeds {
    are_apart(lid.underside(sizes), lid.top(sizes), sizes.get(:lid_thickness))
  }

  // These give the prover what the checks come to, so that it needn't search through all of them.
  spec width = sizes.get(:lid_width)
  spec hole = sizes.get(:opening) - 2 * sizes.get(:ledge)
  spec has_gallery = sizes.get(:seat) > 0
  spec has_flange = sizes.get(:flange) > 0
  spec lid_play = sizes.get(:opening) - width
  spec flange_play = gap_for_flange(sizes, body) - sizes.get(:flange)
  spec most_play = width - hole - 2 * least_overlap
  claim if succeeds { width > hole }
  claim if succeeds and has_gallery { lid_play >= least_play }
  claim if succeeds and has_flange { flange_play >= least_play }
  claim if succeeds {
    if has_gallery or has_flange {
      (has_gallery and lid_play <= most_play) or (has_flange and flange_play <= most_play)
    } else {
      lid_play + 2 * sizes.get(:lip) < width - hole
    }
  }

  holds = holds_of(sizes, body)
  check_cover(sizes, is_held: not holds.is_empty())
  check_shape(sizes)
  check_flange_tip(sizes)
  check_play(holds)
  match holds.map(hold => hold.play()).min() {
    some(play) => check_slide(sizes, play, blamed: holds[0].holder)
    none => check_loose_lid(sizes)
  }
}

// A gallery comes before a flange, and so takes the blame if both let the lid slide too far.
fn holds_of(sizes: Sizes, body: Body) -> List<Hold> {
  var holds = List<Hold>()
  if sizes.get(:seat) > 0 {
    holds.push(Hold { holder: :gallery, width: sizes.get(:lid_width), room: sizes.get(:opening) })
  }

  if sizes.get(:flange) > 0 {
    holds.push(Hold {
      holder: :flange,
      width: sizes.get(:flange),
      room: gap_for_flange(sizes, body),
    })
  }

  holds
}

fn flange_tip(sizes: Sizes) -> Length { sizes.seat_height() - lid.flange_depth(sizes) }

// The narrowest that the pot is beside its lid's flange: at the mouth, at the flange's tip, or
// anywhere between.
fn gap_for_flange(sizes: Sizes, body: Body) -> Length {
  tip = flange_tip(sizes)
  between = body.levels.filter(level => level.height >= tip).map(level => level.inside).min()
    else panic("a wall reaches its seat")
  min(min(sizes.throat(), width_at(body.hollow(), tip)), between)
}

fn check_cover(sizes: Sizes, is_held: Bool) {
  (width, throat) = (sizes.get(:lid_width), sizes.throat())
  if width > throat { return }
  message = Message.in_units(units => {
    (size, gap) = (units.compared(width, throat), units.compared(throat, width))
    needs = if is_held { ", and needs {units.exactly(least_overlap)} of overlap" } else { "" }
    "A lid of {size} would fall through a gap of {gap}{needs}. Widen it, or the rim’s ledge."
  })

  fail Flaw { measure: :lid_width, fault: :mismatch, message }
}

fn check_shape(sizes: Sizes) {
  (flange, thickness) = (sizes.get(:flange), sizes.get(:lid_thickness))
  if flange > 0 and flange <= 2 * thickness {
    message = Message.in_units(
      units => "A flange this narrow would be solid, as the lid is {units.compared(thickness, flange / 2)} thick."
    )
    fail Flaw { measure: :flange, fault: :wall, message }
  }

  if sizes.get(:knob) >= sizes.get(:lid_width) {
    fail Flaw {
      measure: :knob,
      fault: :size,
      message: Message("The knob has to be narrower than the lid."),
    }
  }

  // The underside is shaped in floating point, so it's this exact check that the claim rests on.
  if pinch(lid.underside(sizes), lid.top(sizes), thickness) is not none {
    message =
      Message.in_units(units => "This dome can’t stay {units.length(thickness)} thick. Lower it.")
    fail Flaw { measure: :dome, fault: :wall, message }
  }
}

fn check_flange_tip(sizes: Sizes) {
  if flange_tip(sizes) > sizes.floor_height() { return }
  message = Message("This flange would stand on the floor.")
  fail Flaw { measure: :flange, fault: :mismatch, message }
}

// If a lid and its flange are both too tight, both are marked.
fn check_play(holds: [Hold]) {
  all = holds.filter(hold => hold.play() < least_play).map(hold => too_tight(hold))
  if not all.is_empty() { fail Flaws { all } }
}

fn too_tight(hold: Hold) -> Flaw {
  message = Message.in_units(units => {
    (piece, needed) = (hold.holder.piece, units.exactly(least_play))
    place = "{hold.holder.hole} of {units.compared(hold.room, hold.width)}"
    if hold.play() < 0 {
      size = units.compared(hold.width, hold.room)
      "A {piece} of {size} won’t go into {place}. It needs {needed} of play."
    } else {
      play = units.compared(hold.play(), least_play)
      "This {piece} has {play} of play in {place}. It needs {needed}."
    }
  })

  Flaw { measure: hold.holder.measure, fault: :mismatch, message }
}

// A lid that's pushed to one side loses all of its play from the other.
fn check_slide(sizes: Sizes, play: Length, blamed: Holder) {
  overlap = (sizes.get(:lid_width) - play - sizes.throat()) / 2
  if overlap >= least_overlap { return }
  message = Message.in_units(units => {
    (slide, needed) = (units.compared(play, least_play), units.exactly(least_overlap))
    outcome = if overlap > 0 {
      "rests on only {units.compared(overlap, least_overlap)}"
    } else {
      "drops in"
    }

    "With {slide} of play, the lid can slide until one edge {outcome}. It needs {needed} of overlap. Widen it, or {blamed.to_widen}."
  })

  fail Flaw { measure: blamed.measure, fault: :mismatch, message }
}

// A lid that nothing holds only has to cover its pot while it's within the rim.
fn check_loose_lid(sizes: Sizes) {
  play = sizes.rim_width() - sizes.get(:lid_width)
  if sizes.get(:lid_width) - play > sizes.throat() { return }
  message = Message.in_units(
    units => "With {units.compared(play, 0)} of play, the lid can slide until one edge drops in. Widen it."
  )
  fail Flaw { measure: :lid_width, fault: :mismatch, message }
}
