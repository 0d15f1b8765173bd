// The sheet as it's used at the wheel: each section's wet figures, with its working notes.
import ../rules/measures { Section }
import ../rules/plan { Plan }
import ../rules/units { Units, percent }

pub view Steps(plan: Plan, units: Units) {
  <div class="steps">
    for section in Section.all if plan.sheet.headings.has(section) {
      <section class="step-{section.name}">
        <h3>{section.title}</h3>
        <dl>
          for (name, figure) in figures(plan, section, units) key name {
            <div><dt>{name}</dt><dd>{figure}</dd></div>
          }
        </dl>
        notes = plan.sheet.notes_in(section)
        if not notes.is_empty() { <p>{notes.join(" ")}</p> }
      </section>
    }
  </div>
}

fn figures(plan: Plan, section: Section, units: Units) -> List<(Text, Text)> {
  if section is :clay { return weights(plan, units) }
  plan.design.measured.filter(it => it.entry.section == section).filter_map(it => {
    :length(fired) = it.figure else return none
    some((it.entry.name, units.length(plan.clay.wet(fired), plan.is_fine(it.entry.measure()))))
  })
}

fn weights(plan: Plan, units: Units) -> List<(Text, Text)> {
  var rows: List<(Text, Text)> = [("ball for the pot", units.weight(plan.body_ball()))]
  if plan.has(:lid_width) {
    rows.push(("ball for the lid", units.weight(plan.lid_ball())))
  }

  if plan.pots > 1 {
    rows.push(("for all {plan.pots}", units.weight(plan.order_weight())))
  }

  rows.push(("allowed for trimming", percent(plan.clay.trimming)))
  rows
}
