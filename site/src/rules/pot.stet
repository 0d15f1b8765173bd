// A fired pot that can be made. Nothing here knows what clay it's made of.
import ./body { Body }
import ./checks { conflicts }
import ./lid
import ./profile { Ring }
import ./sizes { Flaw, Sizes, said }

pub data Flaws { all: List<Flaw> }

pub type Pot { pub readonly sizes: Sizes, pub readonly body: Body }
  // The wall is nowhere thinner than the sheet asks, for the wall or for the lip.
  claim @body.thinnest >= min(@sizes.get(:wall), @sizes.get(:lip))
  // A lid never falls into its pot, and one that's meant for a gallery goes in.
  claim if @sizes.has(:lid_width) {
    @sizes.get(:lid_width) > @sizes.get(:opening) - 2 * @sizes.get(:ledge)
      and (@sizes.get(:seat) <= 0 or @sizes.get(:lid_width) <= @sizes.get(:opening))
  }

pub fn Pot.new(sizes: Sizes) -> Pot {
  all = conflicts(sizes)
  if not all.is_empty() { fail Flaws { all } }
  assemble(sizes) catch flaw { fail Flaws { all: [flaw] } }
}

fn assemble(sizes: Sizes) -> Pot {
  body = Body(sizes)
  if sizes.has(:lid_width) {
    lid.check(sizes)
    check_flange(sizes, body)
  }

  Pot { sizes, body }
}

// A flange has to clear the wall all the way down, and not just at the mouth.
fn check_flange(sizes: Sizes, body: Body) {
  tip = sizes.seat_height() - lid.flange_depth(sizes)
  if tip <= sizes.floor_height() {
    fail Flaw { measure: :flange, fault: :fit, message: "This flange would stand on the floor." }
  }

  room = body.levels.filter(level => level.height >= tip).map(level => level.inside).min()
  if room is some(gap) and sizes.get(:flange) > gap {
    message = "A flange of {said(sizes.get(:flange))} won’t go into a gap of {said(gap)}."
    fail Flaw { measure: :flange, fault: :fit, message }
  }
}

// It's empty if the pot has no lid.
pub fn Pot.lid_section(self) -> List<Ring> {
  if @sizes.has(:lid_width) { lid.section(@sizes) } else { [] }
}
