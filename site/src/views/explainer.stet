// The plan, laid out as a newspaper would explain it.
import ../desk
import ../drawing/frame { Layout }
import ../rules/plan { Plan }
import ../rules/units { percent }
import ./controls { Controls }
import ./cross_section { CrossSection }

pub view Explainer(layout: Layout) {
  <article class="explainer">
    if desk.plan is some(plan) {
      <Headline plan={plan}/>
      <Controls/>
      <figure>
        if desk.is_stale { <p class="stamp">"Last good drawing"</p> }
        <CrossSection plan={plan} units={desk.units} layout={layout}/>
      </figure>
    } else {
      <p class="empty">"The drawing will appear once the marked lines are mended."</p>
    }
  </article>
}

view Headline(plan: Plan) {
  (wet, fired) = (desk.units.length(plan.wet(:height)), desk.units.length(plan.fired(:height)))

  <header>
    <h1>{plan.sheet.title()}</h1>
    <p class="summary">
      "Throw it " <b>"{wet} tall"</b> " in {plan.clay.name}. "
      "It shrinks {percent(plan.clay.shrinkage)}, and leaves the kiln at {fired}."
    </p>
  </header>
}
