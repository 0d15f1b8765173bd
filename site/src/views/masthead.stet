// The bar along the top, with a tab for each sheet.
import browser
import icons { Icon }
import uploads
import widgets/tabs
import ../desk
import ../files
import ../rules/units { Units }
import ./guide { Guide }
import ./sheet_menus { NewMenu, SheetMenu }
import ./thumbnail { Thumbnail, ThumbnailOf }

pub view Masthead() {
  <header class="masthead">
    <p class="name">"Wet Size" <small>"Throwing sheets"</small></p>
    <div class="shelf">
      <SheetTabs/>
      <NewMenu/>
      <uploads.FileButton
        class="ghost small"
        accept=".txt,text/plain"
        on.files={for file in value { files.open_sheet(file) }}
      >
        "Open"
      </uploads.FileButton>
    </div>
    <Tools/>
  </header>
}

view Tools() {
  var shows_guide = false

  <div class="tools">
    <UnitSwitch/>
    <Tool label="Undo" disabled={not desk.can_undo} on.click={desk.step_back()}>
      <Icon name={icons.undo_2}/>
    </Tool>
    <Tool label="Redo" disabled={not desk.can_redo} on.click={desk.step_forward()}>
      <Icon name={icons.redo_2}/>
    </Tool>
    <Tool label="How to write a sheet" on.click={@shows_guide = true}>
      <Icon name={icons.circle_question_mark}/>
    </Tool>
    <SheetMenu/>
  </div>
  if @shows_guide { <Guide on.close={@shows_guide = false}/> }
}

view Tool(label: Str, children: view(), ...button) {
  <button class="ghost small icon" aria-label={label} data-tip={label} ...>children()</button>
}

view SheetTabs() {
  live ids = desk.all_sheets.sheets.map(saved => saved.id)

  task show_open_tab {
    restart on desk.open_id

    await next_draw()
    open_tab = document.query_selector("[role=tab][aria-selected=true]") else return
    open_tab.scroll_into_view(block: :nearest, inline: :nearest)
  }

  <tabs.Tabs
    id="sheets"
    aria-label="Sheets"
    items={@ids}
    selected={desk.open_id}
    on.select={desk.open(value)}
    on.wheel={scroll_sideways(browser.event_of(event.handle) else return)}
  >
    view label(id) {
      // The open sheet changes at every key, and its plan has been worked out already.
      if id == desk.open_id {
        <Thumbnail plan={desk.plan}/>
      } else {
        <ThumbnailOf text={desk.all_sheets.find_or_first(id).good_text}/>
      }
    }
  </tabs.Tabs>
}

// A plain mouse's wheel only turns up and down. With Ctrl held, it zooms the page.
fn scroll_sideways(event: Event) {
  turn = event.as<WheelEvent>() else return
  if turn.ctrl_key or turn.delta_x.abs() >= turn.delta_y.abs() { return }
  document.query_selector("[role=tablist]")?.scroll_by(left: turn.delta_y)
}

view UnitSwitch() {
  <div class="segmented" role="group" aria-label="Units">
    for choice in Units.all {
      <button
        class="small"
        aria-pressed={desk.units == choice}
        on.click={desk.choose_units(choice)}
      >
        {choice.label}
      </button>
    }
  </div>
}
