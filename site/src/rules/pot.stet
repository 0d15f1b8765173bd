// A fired pot that can be made. Nothing here knows what clay it's made of.
import ./body { Body, band, foot }
import ./checks { conflicts, has_sound_foot }
import ./clearance { are_apart }
import ./lid
import ./lid_checks { check_lid }
import ./profile { Ring, is_within }
import ./sizes { Flaw, Flaws, Sizes }
import ./units { Length, mm }

pub type Pot { pub readonly sizes: Sizes, pub readonly body: Body }
  // The wall is nowhere thinner than the sheet asks, for the wall or for the lip.
  claim @body.thinnest >= min(@sizes.get(:wall), @sizes.get(:lip))
  // The foot is the one that the sheet asks for.
  claim @body.foot == foot(@sizes) and has_sound_foot(@sizes)
  // However steep a lid's dome is, it's nowhere thinner than the sheet asks.
  claim if @sizes.has(:lid_width) {
    are_apart(lid.underside(@sizes), lid.top(@sizes), @sizes.get(:lid_thickness))
  }
  // A lid that's centered covers its pot, and one that's meant for a gallery goes in.
  claim if @sizes.has(:lid_width) {
    @sizes.get(:lid_width) > @sizes.get(:opening) - 2 * @sizes.get(:ledge)
      and (@sizes.get(:seat) <= 0 or @sizes.get(:lid_width) <= @sizes.get(:opening))
  }
  // A lid has a millimeter of play across its gallery, and so has a flange, from the mouth down.
  claim if @sizes.has(:lid_width) and is_held(@sizes) { can_slide(@sizes, @body, 1 * mm) }
  // Wherever the lid slides to, its far edge is still on the ledge or the rim. If a gallery or a
  // flange holds it, that's by a millimeter.
  claim every shift: Length {
    if @sizes.has(:lid_width) and can_slide(@sizes, @body, shift) {
      covered = @sizes.get(:lid_width) - shift
      hole = @sizes.get(:opening) - 2 * @sizes.get(:ledge)
      covered > hole and (not is_held(@sizes) or covered >= hole + 2 * mm)
    }
  }

spec fn is_held(sizes: Sizes) -> Bool { sizes.get(:seat) > 0 or sizes.get(:flange) > 0 }

// Whether a lid can be half of `shift` off center. Its gallery stops it, and so does its flange.
// One that has neither could be pushed right off, so it's taken to stay within the rim.
spec fn can_slide(sizes: Sizes, body: Body, shift: Length) -> Bool {
  (width, flange, seat) = (sizes.get(:lid_width), sizes.get(:flange), sizes.get(:seat))
  tip = sizes.get(:height) - seat - 2 * sizes.get(:lid_thickness)
  if seat <= 0 and flange <= 0 {
    return width + shift <= sizes.get(:opening) + 2 * sizes.get(:lip)
  }

  clears_wall = flange + shift <= sizes.get(:opening) - 2 * sizes.get(:ledge)
    and is_within(body.hollow(), tip, flange + shift)
    and every level in body.levels { level.height < tip or flange + shift <= level.inside }
  (seat <= 0 or width + shift <= sizes.get(:opening)) and (flange <= 0 or clears_wall)
}

pub fn Pot.new(sizes: Sizes) -> Pot {
  claim if succeeds { identical(result.sizes, sizes) }

  all = conflicts(sizes)
  if not all.is_empty() { fail Flaws { all } }
  assemble(sizes) catch Flaw(flaw) { fail Flaws { all: [flaw] } }
}

fn assemble(sizes: Sizes) -> Pot {
  proved require has_sound_foot(sizes)

  body = Body(sizes)
  if sizes.has(:lid_width) { check_lid(sizes, body) }
  Pot { sizes, body }
}

// The body's outline before its foot is cut, when it's solid from its base straight down.
pub fn Pot.thrown_section(self) -> List<Ring> {
  [Ring { height: 0, width: @sizes.get(:base) }] + @body.above_foot()
}

// The clay that's cut away to leave the foot: inside its ring, and then any that's outside.
pub fn Pot.offcuts(self) -> List<List<Ring>> {
  if not @sizes.has(:foot_width) { return [] }

  (lift, width, base) = (@sizes.get(:foot_height), @sizes.get(:foot_width), @sizes.get(:base))
  inside = [0, lift].map(height => Ring { height, width: @sizes.inside_ring() })
  if width == base { return [inside] }
  [inside, band(from: 0, to: lift, first: base, second: width)]
}

// It's empty if the pot has no lid.
pub fn Pot.lid_section(self) -> List<Ring> {
  if @sizes.has(:lid_width) { lid.section(@sizes) } else { [] }
}
