// Takes sheets out of the browser, and brings them back.
import browser
import widgets/toasts
import ./desk
import ./drawing/template { template }

// Every sheet shares the browser's few megabytes, and a real one is under a thousand bytes.
const largest_file = 50_000

pub fn download_sheet() {
  Files.download(File([desk.draft.text], "{desk.sheet.title()}.txt"))
}

pub fn download_template() {
  plan = desk.plan else return
  name = "{plan.sheet.title()} {desk.stage.name} template.svg"
  Files.download(File([template(plan, desk.stage)], name))
}

pub fn download_damaged(text: Str) { Files.download(File([text], "Damaged sheets.txt")) }

pub action open_sheet(file: File) {
  queue if running

  contents = if Files.size(file) <= largest_file { await Files.read_text(file) } else { none }
  match contents {
    some(text) =>
      desk.add_sheet(text.replace("\r\n", "\n").replace("\r", "\n").replace("\u{feff}", ""))
    none => toasts.show("“{Files.name(file)}” isn’t a making sheet.", kind: :error)
  }
}
