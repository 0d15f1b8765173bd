// A fired pot that can be made. Nothing here knows what clay it's made of.
import ./body { Body }
import ./checks { conflicts }
import ./clearance { are_apart }
import ./lid
import ./profile { Ring, width_at }
import ./sizes { Flaw, Sizes, said }
import ./units { Length, mm }
import ./measures { Measure }

pub data Flaws { all: List<Flaw> }

pub type Pot { pub readonly sizes: Sizes, pub readonly body: Body }
  // The wall is nowhere thinner than the sheet asks, for the wall or for the lip.
  claim @body.thinnest >= min(@sizes.get(:wall), @sizes.get(:lip))
  // However steep a lid's dome is, it's nowhere thinner than the sheet asks.
  claim if @sizes.has(:lid_width) {
    are_apart(lid.underside(@sizes), lid.top(@sizes), @sizes.get(:lid_thickness))
  }
  // A lid that's centered covers its pot, and one that's meant for a gallery goes in.
  claim if @sizes.has(:lid_width) {
    @sizes.get(:lid_width) > @sizes.get(:opening) - 2 * @sizes.get(:ledge)
      and (@sizes.get(:seat) <= 0 or @sizes.get(:lid_width) <= @sizes.get(:opening))
  }
  // A lid has a millimeter of play across its gallery, and so has a flange, from the mouth down.
  claim if @sizes.has(:lid_width) and is_held(@sizes) { can_slide(@sizes, @body, 1 * mm) }
  claim if @sizes.has(:lid_width) and @sizes.get(:flange) > 0 {
    @sizes.get(:flange) + 1 * mm <= @sizes.get(:opening) - 2 * @sizes.get(:ledge)
  }
  // Wherever the lid slides to, its far edge is still on the ledge or the rim. If a gallery or a
  // flange holds it, that's by a millimeter.
  claim every shift: Length {
    if @sizes.has(:lid_width) and can_slide(@sizes, @body, shift) {
      covered = @sizes.get(:lid_width) - shift
      hole = @sizes.get(:opening) - 2 * @sizes.get(:ledge)
      covered > hole and (not is_held(@sizes) or covered >= hole + 2 * mm)
    }
  }

spec fn is_held(sizes: Sizes) -> Bool { sizes.get(:seat) > 0 or sizes.get(:flange) > 0 }

// Whether a lid can be half of `shift` off center. Its gallery stops it, and so does its flange.
// One that has neither could be pushed right off, so it's taken to stay within the rim.
spec fn can_slide(sizes: Sizes, body: Body, shift: Length) -> Bool {
  (width, flange, seat) = (sizes.get(:lid_width), sizes.get(:flange), sizes.get(:seat))
  tip = sizes.get(:height) - seat - 2 * sizes.get(:lid_thickness)
  if seat <= 0 and flange <= 0 {
    return width + shift <= sizes.get(:opening) + 2 * sizes.get(:lip)
  }

  (seat <= 0 or width + shift <= sizes.get(:opening))
    and (flange <= 0
      or every level in body.levels { level.height < tip or flange + shift <= level.inside })
}

pub fn Pot.new(sizes: Sizes) -> Pot {
  claim if succeeds { identical(result.sizes, sizes) }

  all = conflicts(sizes)
  if not all.is_empty() { fail Flaws { all } }
  assemble(sizes) catch flaw { fail Flaws { all: [flaw] } }
}

fn assemble(sizes: Sizes) -> Pot {
  body = Body(sizes)
  if sizes.has(:lid_width) {
    lid.check(sizes)
    check_slide(sizes, room_for_flange(sizes, body))
  }

  Pot { sizes, body }
}

// The narrowest that the pot is beside its lid's flange. Fails unless the flange clears the wall
// all the way down, and not just at the mouth.
fn room_for_flange(sizes: Sizes, body: Body) -> Length {
  tip = sizes.seat_height() - lid.flange_depth(sizes)
  if tip <= sizes.floor_height() {
    fail Flaw { measure: :flange, fault: :fit, message: "This flange would stand on the floor." }
  }

  room = body.levels.filter(level => level.height >= tip).map(level => level.inside).min()
    else panic("a wall reaches its seat")
  gap = min(room, width_at(body.hollow(), tip))
  if sizes.get(:flange) > gap {
    message = "A flange of {said(sizes.get(:flange))} won’t go into a gap of {said(gap)}."
    fail Flaw { measure: :flange, fault: :fit, message }
  }

  room
}

// A lid that's pushed to one side loses all of its play from the other.
fn check_slide(sizes: Sizes, flange_room: Length) {
  (width, flange) = (sizes.get(:lid_width), sizes.get(:flange))
  (has_gallery, has_flange) = (sizes.get(:seat) > 0, flange > 0)
  play = match (has_gallery, has_flange) {
    (true, true) => min(sizes.get(:opening) - width, flange_room - flange)
    (true, false) => sizes.get(:opening) - width
    (false, true) => flange_room - flange
    (false, false) => sizes.rim_width() - width
  }

  if width - play > sizes.throat() { return }
  measure = if has_flange and not has_gallery { Measure.flange } else { Measure.lid_width }
  other = if has_gallery {
    ", or the rim’s ledge"
  } else if has_flange {
    ", or its flange"
  } else {
    ""
  }

  message = "With {said(play)} of play, the lid can slide until one edge drops in. Widen it{other}."
  fail Flaw { measure, fault: :fit, message }
}

// The body's outline before its foot is cut, when it's solid from its base straight down.
pub fn Pot.thrown_section(self) -> List<Ring> {
  [Ring { height: 0, width: @sizes.get(:base) }] + @body.above_foot()
}

// It's empty if the pot has no lid.
pub fn Pot.lid_section(self) -> List<Ring> {
  if @sizes.has(:lid_width) { lid.section(@sizes) } else { [] }
}
