// What the same fired pot would take in each of the page's clays.
import fields
import extra/data_table { column }
import ../commands
import ../desk
import ../rules/clay { Stock }
import ../rules/measures { Measure }
import ../rules/plan { Plan }
import ../rules/stage { Stage }
import ../rules/units { percent }

// What each column is sorted by. The more that a clay shrinks, the larger it's thrown, so the two
// sizes go by the shrinkage.
data Row { stock: Stock, shrinkage: Int, height: Int, opening: Int, ball: Int }
Row is fields.Fields

fn row_for(stock: Stock, plan: Plan) -> Row {
  shrinkage = stock.shrinkage
  ball = Plan { ..plan, clay: plan.clay.swapped_for(stock) }.body_ball()
  Row { stock, shrinkage, height: shrinkage, opening: shrinkage, ball }
}

fn wet_size(plan: Plan, stock: Stock, measure: Measure) -> Text {
  clay = plan.clay.swapped_for(stock)
  Stage.throwing.written_size(plan.fired(measure), clay, desk.units, plan.is_fine(measure))
}

pub view ClayTable(plan: Plan) {
  live columns = [
    column("stock", "Clay", sortable: false),
    column("shrinkage", "Shrinks"),
    column("height", "Wet height"),
    column("opening", "Wet opening"),
    column("ball", "Ball"),
  ]
  live rows = Stock.all.map(stock => row_for(stock, plan))
  live table = data_table.table(@rows, row => row.stock.name, @columns)

  <data_table.Table table={@table} label="The same pot in each clay">
    view cell(row, field) {
      match field {
        "stock" => <ClayName stock={row.stock} is_used={plan.clay.is_stock(row.stock)}/>
        "shrinkage" => "{percent(row.shrinkage)}"
        "height" => "{wet_size(plan, row.stock, :height)}"
        "opening" => "{wet_size(plan, row.stock, :opening)}"
        else => "{desk.units.weight(row.ball)}"
      }
    }
  </data_table.Table>
}

view ClayName(stock: Stock, is_used: Bool) {
  <span class="clay-name" class.in-use={is_used}>
    <span class="swatch clay-{stock.name}"></span>
    <button class="link" aria-label="Use {stock.title}" on.click={commands.switch_clay(stock)}>
      {stock.title}
    </button>
    <small class="muted">
      if is_used { "in use" } else { {stock.about} }
    </small>
  </span>
}
