// The sheet's text, with what each line comes to in the margin beside it.
import browser
import icons { Icon }
import extra/code_view { CodeField }
import ../desk
import ../rules/plan { Plan }
import ../rules/sheet { Entry, lines_of }
import ../rules/units { decimal, percent }

pub view Editor() {
  // The field needs a var of its own, which follows any change that's made from elsewhere.
  var text = desk.draft.text

  task follow_draft {
    restart on desk.draft.text

    if @text == desk.draft.text { return }

    // Replacing the text would send the caret to the very end.
    if document.active_element?.id == "sheet" {
      Window.place_caret("sheet", through_change(@text, desk.draft.text))
    }

    @text = desk.draft.text
  }

  <div class="editor">
    <div class="column-heads" aria-hidden="true">
      <span>"Making sheet, in fired sizes"</span>
      <span>"Fired"</span>
      <span class={desk.stage.class}>
        if desk.stage is :throwing { "Wet" } else { "Leather hard" }
      </span>
    </div>
    <div class="page">
      <div role="presentation" on.click={follow_caret()}>
        <CodeField
          id="sheet"
          aria-label="Making sheet"
          language="ini"
          value={edit @text}
          on.input={
            desk.keep_writing(@text)
            follow_caret()
          }
          on.keyup={follow_caret()}
        />
      </div>
      <Margin/>
    </div>
  </div>
}

// The new text, as far as the end of what has changed in it.
fn through_change(before: Str, after: Str) -> Text {
  most = min(before.size, after.size)
  var same_start = 0, same_end = 0
  while same_start < most and before[same_start] == after[same_start] { same_start += 1 }
  while same_start + same_end < most
      and before[before.size - 1 - same_end] == after[after.size - 1 - same_end] {
    same_end += 1
  }

  after.first_bytes(after.size - same_end)
}

fn follow_caret() {
  field = document.get_element_by_id("sheet")?.as<HTMLTextAreaElement>() else return
  desk.choose_line(lines_of(String.slice(field.value, 0, field.selection_end)).size)
}

// Each row lies behind its line of the text, so its color marks the whole line.
view Margin() {
  live sources = desk.calculation.sources(desk.current_line)

  <ol class="margin" class.stale={desk.is_stale} aria-label="What each line comes to">
    for line in 1..=lines_of(desk.draft.text).size {
      problem = desk.draft.problems.first_where(it => it.line == line)
      <li
        id="line-{line}"
        class.heading={desk.sheet.all_headings.has(line)}
        class.current={line == desk.current_line}
        class.source={@sources.has(line)}
        class.problem={problem is not none}
        on.pointerup={desk.choose_line(line)}
      >
        if problem is some(found) {
          <span class="flag"><Icon name={icons.triangle_alert}/>{found.fault.label}</span>
        } else if desk.calculation.is_unused(line) {
          <span class="remark unused">"not used by anything"</span>
        } else if desk.sheet.entry_at(line) is some(entry) and desk.plan is some(plan) {
          <Figures entry={entry} plan={plan}/>
        }
      </li>
    }
  </ol>
}

view Figures(entry: Entry, plan: Plan) {
  match (plan.figure_for(entry), entry.setting()) {
    (some(:length(fired)), _) => {
      is_fine = plan.is_fine(entry.measure())
      <span class="fired">{desk.units.length(fired, is_fine)}</span>
      <span class={desk.stage.class}>
        {desk.stage.written_size(fired, plan.clay, desk.units, is_fine)}
      </span>
    }
    (some(:number(share)), _) if entry.measure() is some(:curve) => <span class="fired">
      {percent(share)}
    </span>
    (some(:number(thousandths)), _) => <span class="fired">
      {decimal(F64(thousandths) / 1000.0, 3)}
    </span>
    (none, some(:name)) => <span class="remark">"shrinks {percent(plan.clay.shrinkage)}"</span>
    (none, some(:pots)) => <span class="remark">
      "{plan.order_weight(desk.units).text()} of clay"
    </span>
    else => {}
  }
}
