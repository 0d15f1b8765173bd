import browser
import extra/panes { Pane, Panes }
import widgets/tabs
import widgets/toasts
import widgets/tooltips
import ./desk
import ./files
import ./undo_keys
import ./views/damage_notice { DamageNotice }
import ./views/editor { Editor }
import ./views/explainer { Explainer }
import ./views/inspector { Inspector }
import ./views/masthead { Masthead }

const sheet_width = 510

const side_by_side = [
  Pane { label: "Sheet", size: sheet_width, least: 340 },
  Pane { label: "Drawing", least: 340 },
]

// On a narrow screen the drawing goes on top, so that it stays in sight while the sheet is changed.
const stacked = [
  Pane { label: "Drawing", least: 80 },
  Pane { label: "Sheet", size: 300, least: 80 },
]

var window_width = Window.size().0

task follow_window {
  loop {
    await Window.wait_for(["resize"])
    @window_width = Window.size().0
  }
}

view Page() {
  <div
    class="app"
    on.keydown={undo_keys.give_to_sheet(event)}
    on.beforeinput={undo_keys.refuse_stray_undo(browser.event_of(event.handle) else return)}
    on.drop={for file in event.files { files.open_sheet(file) }}
  >
    <Masthead/>
    <DamageNotice/>
    <main><tabs.Panel id="sheets" class="open-sheet"><Workspace/></tabs.Panel></main>
    <toasts.ToastList/>
    <tooltips.Tooltips/>
  </div>
}

view Workspace() {
  live is_stacked = @window_width < 960
  live drawing_width = if @is_stacked { @window_width } else { @window_width - sheet_width }
  live panes = if @is_stacked { stacked } else { side_by_side }

  <Panes key={@is_stacked} panes={@panes} is_stacked={@is_stacked}>
    view pane(index) {
      if @panes[index].label == "Sheet" {
        <div class="workbench" key={desk.open_id}><Editor/><Inspector/></div>
      } else {
        <Explainer key={desk.open_id} layout={if @drawing_width < 600 { :compact } else { :wide }}/>
      }
    }
  </Panes>
}
