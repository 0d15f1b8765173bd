// The sheet as it's used at each stage: each section's figures, with its working notes.
import ../drawing/callouts { Topic, callouts }
import ../rules/measures { Section }
import ../rules/plan { Plan }
import ../rules/stage { Stage }
import ../rules/units { Units, percent }

// The foot isn't cut yet, so the depth and the floor take its place.
pub view WheelSteps(plan: Plan, units: Units) {
  <div class="steps at-wheel">
    for section in Section.all {
      if section is :foot {
        rows = label_figures(plan, :throwing, units, it => it is :depth | :floor | :floor_to_leave)
        <Step class="step-floor" title="Floor and depth" rows={rows} notes={[]}/>
      } else if plan.sheet.headings.has(section) {
        rows = if section is :clay {
          weights(plan, units)
        } else {
          line_figures(plan, :throwing, units, section)
        }
        <Step
          class="step-{section.name}"
          title={section.title}
          rows={rows}
          notes={plan.sheet.notes_in(section)}
        />
      }
    }
  </div>
}

pub view TrimmingSteps(plan: Plan, units: Units) {
  <div class="steps at-trimming">
    for section in [Section.foot, :body, :rim, :lid] if plan.sheet.headings.has(section) {
      rows = label_figures(plan, :trimming, units, it => it.measure.section == section)
      if section is :foot {
        <Step
          class="trim-foot"
          title={section.title}
          rows={rows + line_figures(plan, :trimming, units, :foot)}
          notes={plan.sheet.notes_in(:foot)}
        />
      } else {
        <Step class="trim-{section.name}" title={section.title} rows={rows} notes={[]}/>
      }
    }
  </div>
}

view Step(title: Str, rows: [(Text, Text)], notes: [Text], ...section) {
  <section ...>
    <h3>{title}</h3>
    <dl>
      // A name that the potter has made up may be a label's too, so it can't be the key.
      for at, (name, figure) in rows key at {
        <div><dt>{name}</dt><dd>{figure}</dd></div>
      }
    </dl>
    if not notes.is_empty() { <p>{notes.join(" ")}</p> }
  </section>
}

fn label_figures(
  plan: Plan,
  stage: Stage,
  units: Units,
  is_wanted: fn(Topic) -> Bool,
) -> List<(Text, Text)> {
  callouts(plan, stage).filter(it => is_wanted(it.topic)).map(it => {
    (it.topic.title.lower_ascii(), stage.written_size(it.fired, plan.clay, units, it.is_fine))
  })
}

// It leaves out the lines that are listed as their labels instead.
fn line_figures(plan: Plan, stage: Stage, units: Units, section: Section) -> List<(Text, Text)> {
  plan.design.measured.filter(it => it.entry.section == section).filter_map(it => {
    :length(fired) = it.figure else return none
    measure = it.entry.measure()
    if measure is some(:floor | :foot_width | :foot_height) { return none }
    some((it.entry.name, stage.written_size(fired, plan.clay, units, plan.is_fine(measure))))
  })
}

fn weights(plan: Plan, units: Units) -> List<(Text, Text)> {
  var rows: List<(Text, Text)> = [("ball for the pot", units.weight(plan.body_ball()))]
  if plan.has(:lid_width) {
    rows.push(("ball for the lid", units.weight(plan.lid_ball())))
  }

  if plan.pots > 1 {
    rows.push(("for all {plan.pots}", plan.order_weight(units).text()))
  }

  rows.push(("allowed for trimming", percent(plan.clay.trimming)))
  rows
}
