// What the same fired pot would take in each of the page's clays.
import fields
import extra/data_table { column }
import ../desk
import ../rules/clay { Stock }
import ../rules/measures { Measure }
import ../rules/plan { Plan }
import ../rules/stage { Stage }
import ../rules/units { percent }

data Row { stock: Stock, shrinkage: Int, height: Int, opening: Int, ball: Int }
Row is fields.Fields

fn row_for(stock: Stock, plan: Plan) -> Row {
  other = Plan { ..plan, clay: plan.clay.swapped_for(stock) }
  Row {
    stock,
    shrinkage: stock.shrinkage,
    height: other.wet(:height),
    opening: other.wet(:opening),
    ball: other.body_ball(),
  }
}

// A row's own sizes have been rounded, and are only for sorting.
fn wet_size(plan: Plan, stock: Stock, measure: Measure) -> Text {
  wet = Stage.throwing.exact_size(plan.fired(measure), plan.clay.swapped_for(stock))
  desk.units.size(wet, plan.is_fine(measure))
}

pub view ClayTable(plan: Plan) {
  live columns = [
    column("stock", "Clay", sortable: false),
    column("shrinkage", "Shrinks"),
    column("height", "Wet height"),
    column("opening", "Wet opening"),
    column("ball", "Ball"),
  ]
  live rows = Stock.all.map(stock => row_for(stock, plan))
  live table = data_table.table(@rows, row => row.stock.name, @columns)

  <data_table.Table table={@table} label="The same pot in each clay">
    view cell(row, field) {
      match field {
        "stock" => <ClayName stock={row.stock} is_used={plan.clay.is_stock(row.stock)}/>
        "shrinkage" => "{percent(row.shrinkage)}"
        "height" => "{wet_size(plan, row.stock, :height)}"
        "opening" => "{wet_size(plan, row.stock, :opening)}"
        else => "{desk.units.weight(row.ball)}"
      }
    }
  </data_table.Table>
}

view ClayName(stock: Stock, is_used: Bool) {
  <span class="clay-name" class.in-use={is_used}>
    <span class="swatch clay-{stock.name}"></span>
    <button class="link" aria-label="Use {stock.title}" on.click={desk.switch_clay(stock)}>
      {stock.title}
    </button>
    <small class="muted">
      if is_used { "in use" } else { {stock.about} }
    </small>
  </span>
}
