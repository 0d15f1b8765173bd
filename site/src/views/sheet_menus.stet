// The menus that make a sheet, and that do something with the open one.
import icons { Icon }
import widgets/menus
import ../desk
import ../files
import ../rules/samples { Sample }
import ./thumbnail { ThumbnailOf }

pub view NewMenu() {
  <menus.Menu class="ghost small">
    view label() { <Icon name={icons.plus}/>"New" }
    for sample in Sample.all {
      <menus.MenuItem on.click={desk.add_sheet(sample.text)}>
        <ThumbnailOf text={sample.text}/>
      </menus.MenuItem>
    }
  </menus.Menu>
}

pub view SheetMenu() {
  <menus.Menu class="ghost small icon" aria-label="More">
    view label() { <Icon name={icons.ellipsis}/> }
    <menus.MenuItem on.click={Window.print()}>
      <Icon name={icons.printer}/>"Print for the wheel"
    </menus.MenuItem>
    <menus.MenuItem disabled={desk.is_stale} on.click={files.download_template()}>
      <Icon name={icons.scissors}/>"Download a full-size template"
    </menus.MenuItem>
    <menus.MenuItem on.click={files.download_sheet()}>
      <Icon name={icons.download}/>"Download this sheet"
    </menus.MenuItem>
    <menus.MenuItem on.click={desk.duplicate()}>
      <Icon name={icons.files}/>"Duplicate this sheet"
    </menus.MenuItem>
    <menus.MenuItem disabled={desk.all_sheets.sheets.size == 1} on.click={desk.delete()}>
      <Icon name={icons.trash}/>"Delete this sheet"
    </menus.MenuItem>
  </menus.Menu>
}
