// The plan, laid out as a newspaper would explain it.
import ../desk
import ../drawing/frame { Layout }
import ../rules/clay { Clay }
import ../rules/plan { Plan }
import ../rules/stage { Stage }
import ../rules/units { percent }
import ./clay_table { ClayTable }
import ./controls { Controls }
import ./cross_section { CrossSection }
import ./steps { TrimmingSteps, WheelSteps }

pub view Explainer(layout: Layout) {
  <article class="explainer">
    if desk.plan is some(plan) {
      <Headline plan={plan}/>
      <Controls/>
      <StageSwitch/>
      <figure>
        if desk.is_stale { <p class="stamp">"Last good drawing"</p> }
        <CrossSection plan={plan} stage={desk.stage} units={desk.units} layout={layout}/>
      </figure>
      <section>
        <h2>"At the wheel" <small>"All sizes are wet. {plan.sheet.introduction()}"</small></h2>
        <WheelSteps plan={plan} units={desk.units}/>
      </section>
      <section>
        <h2>
          "At trimming"
          <small>
            "All sizes are leather hard, when it has lost {loss(plan.clay)}."
            if not plan.has(:foot_width) { " There’s no foot to cut." }
          </small>
        </h2>
        <TrimmingSteps plan={plan} units={desk.units}/>
      </section>
      <section class="other-clays">
        <h2>"In another clay" <small>"The fired pot is the same in each."</small></h2>
        <ClayTable plan={plan}/>
      </section>
      <footer>
        "A wet size is the fired size ÷ (100% − shrinkage), and a leather-hard size is that less "
        "{percent(plan.clay.drying())}. The capacity is the volume of the shaded inside, before "
        "glazing. A ball is the clay in the wet pot before any foot is cut, plus an allowance for "
        "trimming. The page’s clays are made up, so fire a test bar of your own."
      </footer>
    } else {
      <p class="empty">"The drawing will appear once the marked lines are mended."</p>
    }
  </article>
}

view StageSwitch() {
  <div class="stages">
    <div class="segmented" role="group" aria-label="Stage">
      for choice in Stage.all {
        <button
          class="small"
          aria-pressed={desk.stage == choice}
          on.click={desk.choose_stage(choice)}
        >
          {choice.title}
        </button>
      }
    </div>
  </div>
}

view Headline(plan: Plan) {
  height = desk.stage.written_size(plan.fired(:height), plan.clay, desk.units)
  fired = desk.units.length(plan.fired(:height))

  <header>
    <h1>{plan.sheet.title()}</h1>
    <p class="summary">
      match desk.stage {
        :throwing => {
          "Throw it " <b class="wet">"{height} tall"</b> " in {plan.clay.name}. "
          "It shrinks {percent(plan.clay.shrinkage)}, and leaves the kiln at {fired}."
        }
        :trimming => {
          "Leather hard, it has lost {loss(plan.clay)} and is "
          <b class="leather">"{height} tall"</b>
          if plan.has(:foot_width) {
            ". Cut away the shaded clay."
          } else {
            ". There’s no foot to cut."
          }
        }
      }
    </p>
  </header>
}

fn loss(clay: Clay) -> Text {
  share = percent(clay.drying())
  if clay.measured_drying is none { "an estimated {share}" } else { share }
}
