// All that a good sheet comes to. The page draws a plan, and nothing else.
import ./batch { Batch, PotCount, other_settings_stay, without_leather_hard }
import ./calculation { asked_volume, goes_round, marks_every_circle }
import ./clay { Clay }
import ./design { Design, holds }
import ./figure { Figure }
import ./measures { Measure }
import ./problem { Problem, Problems, fail_if_any }
import ./profile { Ring, volume }
import ./sheet { Entry, Sheet }
import ./stage { Stage, play_shows }
import ./units { Exact, Length, Units, Volume, Weight }

pub data Plan { sheet: Sheet, design: Design, clay: Clay, pots: PotCount }

pub fn Plan.new(sheet: Sheet) -> Plan fails Problems {
  claim if succeeds {
    identical(result.design, Design(sheet.headings, sheet.measurements))
  }

  // Its clay is the one that its sheet gives, and any good clay will do for a good pot.
  claim if succeeds {
    Batch { clay: result.clay, pots: result.pots }.is_given_by(sheet.clay)
  }

  claim if sheet.problems.is_empty()
      and Design(sheet.headings, sheet.measurements) succeeds
      and Batch(sheet.clay, sheet.headings.get(:clay) else 1) succeeds {
    succeeds
  }

  // A sheet with a circle, or with a line that can't be read, is refused.
  claim every chain: List<Size> {
    if goes_round(sheet.measurements, chain) { fails }
  }

  claim if not sheet.problems.is_empty() { fails }
  claim if fails found and sheet.problems.is_empty() {
    marks_every_circle(found.all, sheet.measurements)
  }

  // Every measurement of a sheet that's drawn has its figure.
  claim if succeeds {
    every entry in sheet.measurements { result.figure_for(entry) is not none }
  }

  // A sheet that says "to hold", and is drawn, holds what it asked for.
  claim every entry in sheet.measurements {
    if succeeds and asked_volume(entry) is some(asked) { holds(result.capacity(), asked) }
  }

  var problems = copy sheet.problems
  fired = some(Design(sheet.headings, sheet.measurements)) catch found {
    problems += worth_marking(found.all, sheet)
    none
  }

  chosen = some(Batch(sheet.clay, sheet.headings.get(:clay) else 1)) catch found {
    problems += worth_marking(found.all, sheet)
    none
  }

  fail_if_any(problems)
  (some(design), some(batch)) = (fired, chosen) else panic("a part that fails has a problem")
  Plan { sheet, design, clay: batch.clay, pots: batch.pots }
}

// A line that can't be read is left out, which makes other lines look wrong. They aren't marked.
fn worth_marking(problems: [Problem], sheet: Sheet) -> List<Problem> {
  if sheet.problems.is_empty() { return problems }
  problems.filter(problem => problem.fault is :unreadable | :circular | :wall)
}

// Whatever is put in a sheet's [clay] section, the fired pot and every fired figure stay the same.
pub proof fn the_clay_changes_nothing_that_is_fired(sheet: Sheet, other_clay: List<Entry>) {
  claim if drawn(sheet) is some(before)
      and drawn(Sheet { ..sheet, clay: other_clay }) is some(after) {
    identical(before.design, after.design)
  }
}

// Whatever a sheet says about leather hard, or if it says nothing, the pot is thrown just the same.
pub proof fn leather_hard_changes_nothing_else(sheet: Sheet, other_clay: List<Entry>) {
  require without_leather_hard(sheet.clay) == without_leather_hard(other_clay)
  claim if drawn(sheet) is some(before)
      and drawn(Sheet { ..sheet, clay: other_clay }) is some(after) {
    identical(before.design, after.design)
      and before.capacity() == after.capacity()
      and before.body_ball() == after.body_ball()
      and before.lid_ball() == after.lid_ball()
      and before.clay.shrinkage == after.clay.shrinkage
      and every fired: Length { before.clay.wet(fired) == after.clay.wet(fired) }
  }

  other_settings_stay(sheet.clay)
  other_settings_stay(other_clay)
}

// The plan of a sheet, if it has no problems.
pub fn drawn(sheet: Sheet) -> Plan? {
  some(Plan(sheet)) catch _ { none }
}

pub fn Plan.has(self, measure: Measure) -> Bool { @design.pot.sizes.has(measure) }

pub fn Plan.fired(self, measure: Measure) -> Length { @design.pot.sizes.get(measure) }

// The body as it comes off the wheel at a stage, at the size that it is then.
pub fn Plan.outline(self, stage: Stage) -> List<Ring> {
  pot = @design.pot
  stage.profile(if stage is :throwing { pot.thrown_section() } else { pot.body.section() }, @clay)
}

// The thrown pot stands on a solid disc that's as wide as its base. Once it's leather hard,
// trimming puts a foot within that disc, and leaves the rest of the outline and all of the inside
// alone.
pub proof fn trimming_only_takes_clay_away(plan: Plan) {
  require plan.fired(:foot_ring) >= 0 and plan.fired(:foot_height) >= 0

  spec uncut = Stage.trimming.profile(plan.design.pot.thrown_section(), plan.clay)
  spec trimmed = plan.outline(:trimming)
  spec corners = if plan.has(:foot_width) { 4 } else { 0 }
  claim uncut[0] == Ring { height: 0, width: Int(plan.clay.leather_hard(plan.fired(:base))) }
  claim trimmed[corners..] == uncut[1..]
  claim every ring in trimmed[..corners] {
    0 <= ring.width <= uncut[0].width
      and 0 <= ring.height <= Int(plan.clay.leather_hard(plan.fired(:foot_height)))
  }
}

// Whether a measurement is one that a lid's fit depends on, and so is shown more finely.
pub fn Plan.is_fine(self, measure: Measure?) -> Bool {
  @has(:lid_width) and measure is some(:opening | :lid_width | :flange)
}

// Rounding never hides a lid's play. A flange goes inside the ledge, if there is one, and that's
// shown as finely as the opening.
pub proof fn a_lid_reads_smaller_than_its_opening(plan: Plan, stage: Stage, units: Units) {
  require plan.has(:lid_width)
  claim if plan.fired(:seat) > 0 {
    reads_smaller(plan, stage, units, :lid_width, plan.fired(:opening))
  }

  claim if plan.fired(:flange) > 0 {
    reads_smaller(plan, stage, units, :flange, plan.design.pot.sizes.throat())
  }

  if plan.fired(:seat) > 0 {
    play_shows(plan.fired(:lid_width), plan.fired(:opening), plan.clay, stage, units)
  }

  if plan.fired(:flange) > 0 {
    play_shows(plan.fired(:flange), plan.design.pot.sizes.throat(), plan.clay, stage, units)
  }
}

spec fn reads_smaller(
  plan: Plan,
  stage: Stage,
  units: Units,
  piece: Measure,
  hole: Length,
) -> Bool {
  (is_piece_fine, is_hole_fine) = (plan.is_fine(piece), plan.is_fine(:opening))
  units.reading(Exact(plan.fired(piece)), is_piece_fine) < units.reading(Exact(hole), is_hole_fine)
    and units.reading(stage.exact_size(plan.fired(piece), plan.clay), is_piece_fine)
      < units.reading(stage.exact_size(hole, plan.clay), is_hole_fine)
}

pub fn Plan.capacity(self) -> Volume {
  claim result == volume(@design.pot.body.hollow())

  @design.capacity()
}

// The clay in the body before any foot is cut, at its fired size.
pub fn Plan.body_clay(self) -> Volume { volume(@design.pot.thrown_section()) }

// These weights are in grams.
pub fn Plan.body_ball(self) -> Int { @clay.ball_weight(@body_clay()) }

pub fn Plan.lid_ball(self) -> Int { @clay.ball_weight(volume(@design.pot.lid_section())) }

pub fn Plan.order_weight(self, units: Units) -> Weight {
  // Once every pot's ball and every lid's has been weighed out as it's shown, nothing is left.
  spec for_pots = @pots * units.weighed(@body_ball()).count
  spec for_lids = @pots * units.weighed(@lid_ball()).count
  claim result.units == units and result.count - for_pots - for_lids == 0

  (body, lid) = (units.weighed(@body_ball()), units.weighed(@lid_ball()))
  Weight { count: (body.count + lid.count) * @pots, units }
}

// An entry is found by its name, since its line may have moved since this plan was made.
pub fn Plan.figure_for(self, entry: Entry) -> Figure? {
  @design.measured.first_where(
    it => it.entry.section == entry.section and it.entry.name == entry.name
  )?.figure
}
