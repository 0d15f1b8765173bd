// How to write a sheet. The lists come from the same tables that the sheet is read by.
import extra/code_view
import widgets/dialog
import ../rules/measures { Measure, Section, meaning }
import ../rules/settings { Setting }

const example = """
  [body]
  height = to hold 350 ml
  base = 3/4 of rim opening
  wall = 3/16 in  # thin, for tea
  """

pub view Guide(on.close) {
  <dialog.Sheet side={:right} aria-label="How to write a sheet" on.close={on.close()}>
    <div class="guide">
      <header>
        <h2>"How to write a sheet"</h2>
        <button class="small" on.click={on.close()}>"Close"</button>
      </header>
      <code_view.Lines text={example} language="ini" line_numbers={false}/>
      <Basics/>
      <Stages/>
      for section in Section.all { <Vocabulary section={section}/> }
    </div>
  </dialog.Sheet>
}

view Basics() {
  <p>
    <b>"Every size is a fired size, "</b>
    "in mm, cm or in. Whatever follows # is a working note, even in a clay’s name. The first note "
    "is the title."
  </p>
  <p>
    <b>"One size can follow another. "</b>
    "Name it, with its section in front if two share the name, and use + - * / and “% of”. "
    "You can make up names of your own too."
  </p>
  <p>
    <b>"One size can say “to hold”, "</b>
    "with ml, l or fl oz. It’s then worked out for you, along with all that follow it. A fluid "
    "ounce is the US one."
  </p>
  <p>
    <b>"To see what a ball will make, "</b>
    "type its weight in Ball, as in 600 g, 1.2 kg or 1 lb 4 oz, and press “Fit the pot” or Enter. "
    "That’s for the pot without its lid, includes the allowance for trimming, and is rounded down "
    "to 10 g. The size that the capacity buttons would change is rewritten to use as much of it as "
    "it can, in place of any “to hold”. Mend any marked line first. Undo takes a fit back."
  </p>
}

view Stages() {
  <p>
    <b>"Throwing shows the wet pot, "</b>
    "solid from its base straight down. Set a gauge to its depth. On a pot with a foot, the floor "
    "to leave is the floor plus the foot’s height."
  </p>
  <p>
    <b>"Trimming shows it leather hard, "</b>
    "and shades the clay to cut away. Its sizes are an estimate until you add a line such as "
    "“leather hard = 5%” under [clay]. A clay button moves that line into a note. The switch above "
    "the drawing chooses the stage, and the sheet’s second column and the template follow it."
  </p>
}

view Vocabulary(section: Section) {
  <h3>
    "[{section.name}] " if section.is_optional() { <small>"can be left out"</small> }
  </h3>
  <dl>
    if section is :clay {
      for setting in Setting.all { <dt>{setting.title}</dt> <dd>{setting.meaning}</dd> }
    }
    for measure in Measure.all if measure.section == section {
      <dt>{measure.title}</dt>
      <dd>
        {meaning(measure)} if measure.is_required() { " This one is needed." }
      </dd>
    }
  </dl>
}
