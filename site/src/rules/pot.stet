// A fired pot that can be made. Nothing here knows what clay it's made of.
import ./body { Body, band, foot }
import ./checks { conflicts, has_sound_foot }
import ./clearance { are_apart }
import ./lid
import ./message { Message }
import ./profile { Ring, is_within, width_at }
import ./sizes { Flaw, Sizes, least_overlap, least_play }
import ./units { Length, mm }
import ./measures { Measure }

pub data Flaws { all: List<Flaw> }

pub type Pot { pub readonly sizes: Sizes, pub readonly body: Body }
  // The wall is nowhere thinner than the sheet asks, for the wall or for the lip.
  claim @body.thinnest >= min(@sizes.get(:wall), @sizes.get(:lip))
  // The foot is the one that the sheet asks for.
  claim @body.foot == foot(@sizes) and has_sound_foot(@sizes)
  // However steep a lid's dome is, it's nowhere thinner than the sheet asks.
  claim if @sizes.has(:lid_width) {
    are_apart(lid.underside(@sizes), lid.top(@sizes), @sizes.get(:lid_thickness))
  }
  // A lid that's centered covers its pot, and one that's meant for a gallery goes in.
  claim if @sizes.has(:lid_width) {
    @sizes.get(:lid_width) > @sizes.get(:opening) - 2 * @sizes.get(:ledge)
      and (@sizes.get(:seat) <= 0 or @sizes.get(:lid_width) <= @sizes.get(:opening))
  }
  // A lid has a millimeter of play across its gallery, and so has a flange, from the mouth down.
  claim if @sizes.has(:lid_width) and is_held(@sizes) { can_slide(@sizes, @body, 1 * mm) }
  // Wherever the lid slides to, its far edge is still on the ledge or the rim. If a gallery or a
  // flange holds it, that's by a millimeter.
  claim every shift: Length {
    if @sizes.has(:lid_width) and can_slide(@sizes, @body, shift) {
      covered = @sizes.get(:lid_width) - shift
      hole = @sizes.get(:opening) - 2 * @sizes.get(:ledge)
      covered > hole and (not is_held(@sizes) or covered >= hole + 2 * mm)
    }
  }

spec fn is_held(sizes: Sizes) -> Bool { sizes.get(:seat) > 0 or sizes.get(:flange) > 0 }

// Whether a lid can be half of `shift` off center. Its gallery stops it, and so does its flange.
// One that has neither could be pushed right off, so it's taken to stay within the rim.
spec fn can_slide(sizes: Sizes, body: Body, shift: Length) -> Bool {
  (width, flange, seat) = (sizes.get(:lid_width), sizes.get(:flange), sizes.get(:seat))
  tip = sizes.get(:height) - seat - 2 * sizes.get(:lid_thickness)
  if seat <= 0 and flange <= 0 {
    return width + shift <= sizes.get(:opening) + 2 * sizes.get(:lip)
  }

  clears_wall = flange + shift <= sizes.get(:opening) - 2 * sizes.get(:ledge)
    and is_within(body.hollow(), tip, flange + shift)
    and every level in body.levels { level.height < tip or flange + shift <= level.inside }
  (seat <= 0 or width + shift <= sizes.get(:opening)) and (flange <= 0 or clears_wall)
}

pub fn Pot.new(sizes: Sizes) -> Pot {
  claim if succeeds { identical(result.sizes, sizes) }

  all = conflicts(sizes)
  if not all.is_empty() { fail Flaws { all } }
  assemble(sizes) catch Flaw(flaw) { fail Flaws { all: [flaw] } }
}

fn assemble(sizes: Sizes) -> Pot {
  proved require has_sound_foot(sizes)

  body = Body(sizes)
  if sizes.has(:lid_width) {
    lid.check(sizes)
    gap = gap_for_flange(sizes, body)
    check_play(sizes, gap)
    check_slide(sizes, gap)
  }

  Pot { sizes, body }
}

// The narrowest that the pot is beside its lid's flange: at the mouth, at the flange's tip, or
// anywhere between.
fn gap_for_flange(sizes: Sizes, body: Body) -> Length {
  tip = sizes.seat_height() - lid.flange_depth(sizes)
  if tip <= sizes.floor_height() {
    fail Flaw {
      measure: :flange,
      fault: :mismatch,
      message: Message("This flange would stand on the floor."),
    }
  }

  between = body.levels.filter(level => level.height >= tip).map(level => level.inside).min()
    else panic("a wall reaches its seat")
  min(min(sizes.throat(), width_at(body.hollow(), tip)), between)
}

fn check_play(sizes: Sizes, flange_gap: Length) {
  (width, opening, flange) = (sizes.get(:lid_width), sizes.get(:opening), sizes.get(:flange))
  var all = List<Flaw>()
  if sizes.get(:seat) > 0 and opening - width < least_play {
    message = too_tight("lid", width, "an opening", opening)
    all.push(Flaw { measure: :lid_width, fault: :mismatch, message })
  }

  if flange > 0 and flange_gap - flange < least_play {
    message = too_tight("flange", flange, "a gap", flange_gap)
    all.push(Flaw { measure: :flange, fault: :mismatch, message })
  }

  if not all.is_empty() { fail Flaws { all } }
}

fn too_tight(piece: Str, width: Length, hole: Str, room: Length) -> Message {
  Message.in_units(units => {
    (place, needed) = ("{hole} of {units.compared(room, width)}", units.exactly(least_play))
    if width > room {
      size = units.compared(width, room)
      "A {piece} of {size} won’t go into {place}. It needs {needed} of play."
    } else {
      play = units.compared(room - width, least_play)
      "This {piece} has {play} of play in {place}. It needs {needed}."
    }
  })
}

// A lid that's pushed to one side loses all of its play from the other.
fn check_slide(sizes: Sizes, flange_gap: Length) {
  (width, flange) = (sizes.get(:lid_width), sizes.get(:flange))
  (has_gallery, has_flange) = (sizes.get(:seat) > 0, flange > 0)
  play = match (has_gallery, has_flange) {
    (true, true) => min(sizes.get(:opening) - width, flange_gap - flange)
    (true, false) => sizes.get(:opening) - width
    (false, true) => flange_gap - flange
    (false, false) => return check_loose_lid(sizes)
  }

  overlap = (width - play - sizes.throat()) / 2
  if overlap >= least_overlap { return }
  (measure, other) = if has_gallery {
    (Measure.lid_width, "the rim’s ledge")
  } else {
    (Measure.flange, "its flange")
  }

  message = Message.in_units(units => {
    (slide, needed) = (units.compared(play, least_play), units.exactly(least_overlap))
    outcome = if overlap > 0 {
      "rests on only {units.compared(overlap, least_overlap)}"
    } else {
      "drops in"
    }

    "With {slide} of play, the lid can slide until one edge {outcome}. It needs {needed} of overlap. Widen it, or {other}."
  })

  fail Flaw { measure, fault: :mismatch, message }
}

// A lid that nothing holds only has to cover its pot while it's within the rim.
fn check_loose_lid(sizes: Sizes) {
  play = sizes.rim_width() - sizes.get(:lid_width)
  if sizes.get(:lid_width) - play > sizes.throat() { return }
  message = Message.in_units(
    units => "With {units.compared(play, 0)} of play, the lid can slide until one edge drops in. Widen it."
  )
  fail Flaw { measure: :lid_width, fault: :mismatch, message }
}

// The body's outline before its foot is cut, when it's solid from its base straight down.
pub fn Pot.thrown_section(self) -> List<Ring> {
  [Ring { height: 0, width: @sizes.get(:base) }] + @body.above_foot()
}

// The clay that's cut away to leave the foot: inside its ring, and then any that's outside.
pub fn Pot.offcuts(self) -> List<List<Ring>> {
  if not @sizes.has(:foot_width) { return [] }

  (lift, width, base) = (@sizes.get(:foot_height), @sizes.get(:foot_width), @sizes.get(:base))
  inside = [0, lift].map(height => Ring { height, width: @sizes.inside_ring() })
  if width == base { return [inside] }
  [inside, band(from: 0, to: lift, first: base, second: width)]
}

// It's empty if the pot has no lid.
pub fn Pot.lid_section(self) -> List<Ring> {
  if @sizes.has(:lid_width) { lid.section(@sizes) } else { [] }
}
