// The things that a potter most often tries: another capacity, another ball and another clay.
import icons { Icon }
import ../commands
import ../desk
import ../rules/batch { Batch }
import ../rules/clay { Clay, Stock }
import ../rules/capacity_steps { a_little_less, a_little_more }
import ../rules/units { percent }
import ./ball_form { BallForm }

pub view Controls() {
  <div class="controls">
    <CapacityStepper/>
    <BallForm/>
    <ClayPicker/>
  </div>
}

view CapacityStepper() {
  live less = if desk.capacity is some(now) { a_little_less(now, desk.units) } else { none }
  live more = desk.capacity.map(now => a_little_more(now, desk.units))

  <div class="group" role="group" aria-label="Capacity">
    <span class="name">"Capacity"</span>
    <button class="small" disabled={@less is none} on.click={commands.ask_for(@less else return)}>
      <Icon name={icons.minus}/>"A little less"
    </button>
    <button class="small" disabled={@more is none} on.click={commands.ask_for(@more else return)}>
      <Icon name={icons.plus}/>"A little more"
    </button>
  </div>
}

view ClayPicker() {
  // It follows the sheet and not the plan, so that it answers a press while a size is marked.
  live chosen: Clay? = some(Batch(desk.sheet.clay, heading: 1).clay) catch _ { none }

  <div class="group" role="group" aria-label="Clay">
    <span class="name">"Clay"</span>
    for stock in Stock.all {
      <button
        class="small ghost"
        aria-label={stock.title}
        aria-pressed={@chosen?.is_stock(stock) else false}
        data-tip="{stock.title}, which shrinks {percent(stock.shrinkage)}"
        on.click={commands.switch_clay(stock)}
      >
        <span class="swatch clay-{stock.name}"></span>
        {percent(stock.shrinkage)}
      </button>
    }
  </div>
}
