# Wet Size Throwing Sheets

Write down the pot that you want out of the kiln, and see what to throw and what to trim. The page
turns a making sheet into a cross section of the fired pot inside its wet or leather-hard outline,
labeled with caliper settings, capacity and the weight of the ball of clay.

It's written in Stet, whose pages are experimental, and it has been tried only in Chromium. It has no
server, and keeps your sheets in the browser.

    stet run --watch    # serves it, and needs Node 22.15 or later
    stet prove          # proves the claims
    stet test           # runs the tests, and needs Chromium
    stet release        # writes the site to site/dist

## Using it

    # Lidded jar

    [clay]
    name = Harbor Buff

    [body]
    height = to hold 650 ml
    belly = 105% of height
    base = 66% of belly
    wall = 5 mm  # Keep it even.

    [rim]
    opening = 70% of belly
    ledge = 5 mm
    seat = 7 mm

    [lid]
    width = rim opening - 1.5 mm

- Every size is a fired size, and can follow another. One can say `to hold`, and is worked out for
  you. A fluid ounce is the US one, of 29.57 ml. The **?** button lists all that a sheet can say.
- `#` starts a note, even in a clay's name. So `name = Standard #182` names the clay "Standard".
- The switch above the drawing chooses a stage. **Throwing** shows the wet pot, solid from its base
  straight down, with its depth and the floor to leave. **Trimming** shows it leather hard, and shades
  the clay to cut away. The sheet's second column and the template follow the stage. It's remembered
  as the units are, and is no part of a sheet or its Undo.
- `leather hard = 5%`, under `[clay]`, is the share of its wet length that the clay has lost by trimming
  time, from 0% up to its shrinkage. Without that line, it's estimated as 40% of the shrinkage. A clay
  button removes the line, and keeps it in a note.
- Pick a line, or a label on the drawing, to adjust it with a slider. Each of the slider's buttons
  goes to the first notch in its direction. Its ends stay put while it's dragged, and any other change
  to its number centers it again.
- To see what a ball will make, type its weight in **Ball**, such as `600 g`, `1.2 kg` or `1 lb 4 oz`,
  and press **Fit the pot** or Enter. That's the ball for the pot alone, without its lid. The
  measurement that the capacity buttons would change gets a size of its own, so that the pot's ball is
  that weight rounded down to 10 g. Of the neighboring sizes that give a sound pot with that ball, it
  looks for the one that uses the most clay. If the weight can't be read, or no such pot is found, a
  message says so until the field or the sheet changes. The button is off while a line is marked.
- A fit can miss where the clay falls and then rises with the size, as it does with the height of a
  bottle whose shoulder is nearly flat. A pot that it gives always has the right ball, but:
  - It can say that no pot has the ball when one does. REVIEWS.md has a bottle that's refused 800 g,
    though it has that ball at 12.5 cm tall. Typing a height by hand still works.
  - It can pass over a size that uses more clay, by anything under the 10 g that a ball is rounded to.
    Nothing limits how far away that size is. In another bottle there, it's 3 mm taller and uses 1.2 g
    more, and a sweep of 150 bottles found one that was 2 cm away and used 9 g more.
- The clay and capacity buttons, and a fit, also just rewrite the sheet, so Undo takes any of it back.
  Each sheet keeps its own Undo until the page is reloaded, or another tab changes that sheet. A deleted
  sheet is gone once its notice closes.
- When a button adds a second `height`, say, the lines that followed the first become `body height`.
- The five clays are made up. For your own, write its `shrinkage` under `[clay]`. A clay button that
  replaces it leaves a note there, such as `# Was Yard clay, shrinkage 13.5%.`
- Each sheet has a tab, which comes into view when that sheet is opened and when the page loads. If the
  tabs don't all fit, their row has a scroll bar, and a mouse's wheel moves it too.
- The **…** menu prints the drawing that's shown, with the figures and notes for both stages. It also
  downloads the sheet or a full-size template. To bring a sheet back, press **Open** or drop its file
  on the page.
- If the saved sheets can't be read, the page opens with the samples and a notice. That offers what was
  saved as a download, and keeps it through edits and reloads until it's dismissed.

## The rules that it keeps

What's proved holds for every sheet, and what's only tested has been tried on examples. All the proofs
share these limits:

- They start once a sheet's text has been sorted into entries, such as `wall = 5 mm`. That sorting,
  reading a formula or a percentage, and finding the line that a name stands for are only tested.
- They end at the figures that are worked out. What the page shows is only tested, by reading its
  figures back and measuring its drawing against its own scale bar.
- They're about figures before those are rounded for showing, unless they say otherwise.
- They say that an answer is right, and not that the page always reaches one.

A good sheet is one with no marked line.

**Another clay changes the wet figures, and no fired one.**

- Proved: two good sheets which differ only in their clay entries give the same fired pot and figures,
  and a pot that's drawn in one clay is drawn in any other that's accepted. The clay, trimming and
  number of pots are the sheet's, and a shrinkage that's written down overrides a stock clay's. A wet
  size shrinks back to its fired size, to within 0.005 mm, and more shrinkage never gives a smaller one.
- Only tested: which clays are accepted, and the clay buttons' rewriting of the text.

**Capacity comes from the inside profile that's drawn.** For `to hold`, a search proposes a size,
and that pot's capacity is checked on every call.

- Proved: the capacity is worked out from the very points that are the inside of the cross section. A
  sheet that says `to hold`, and is drawn, holds what it asked for or up to 1% more.
- Only tested: the formula for a volume, that the search finds a size, and that the samples come
  within 0.1%.

**An impossible wall is marked at its own line.** Every pot is checked as it's built, and the proofs
say what gets past those checks.

- Proved: no wall closes up. From the floor to the rim, the wall is at least as thick as the sheet's
  wall or its lip, whichever is less, in whatever direction it's measured. That's never under 1 mm.
  Each thickness on a drawn sheet is from 1 mm to 3 cm. A lid's dome is nowhere thinner than its sheet
  says.
- Only tested: that sound pots are accepted, that a wall or a dome isn't much too thick, that a wall
  has its full thickness below a thinner lip, the drawn floor and foot, the other checks, and which
  line is marked.

**A lid neither jams nor tips in.** This is checked as each pot is built, too. It's about fired sizes,
and the check is never given the clay or the units.

- Proved: a lid has at least 1 mm of play across its gallery, and so has a flange, from the mouth down
  to its tip. However far they let the lid slide, its edge rests on at least 1 mm of the ledge or the
  rim. A lid with no gallery and no flange can be pushed right off, so it's only proved to cover the
  opening while it's centered, or within the rim's outer edge.
- Only tested: that a lid which fits is accepted, even with exactly 1 mm, and so is such a flange in
  any pot that only widens below its mouth. Also which line is marked, and that the lid and the ledge
  are drawn at the sizes that were checked.

**A lid or a flange reads smaller than the opening that it goes into.** On a pot with a lid, the
opening, the inside of the ledge, the lid and the flange are shown to a thirty-second of an inch.

- Proved: once they're rounded, a lid is less than its gallery, and a flange is less than the inside of
  the ledge, or the opening if there's no ledge. That's wet, leather hard and fired, in any clay and
  either units.
- Only tested: the writing out of a rounded size, and that each part of the page shows that one.

**A circular dependency is marked at its own line.**

- Proved: a sheet with a circle is refused. Each line of the circle is marked, unless one of them is
  marked for an unknown name, or the sheet has a line that couldn't be taken as an entry. The check for
  circles marks no other line. Without a circle, each measurement is worked out after those that it
  follows.
- Proved: every measurement on a drawn sheet has a figure, and the sizes that its pot is given are
  those figures.
- Only tested: that a figure is the right answer to its formula, and that the pot's outline has the
  height and the widths that it was given.

**The last good drawing stays.** It's proved that after any change of text, either the new text is
drawn, or there's a problem to show and the pot that's drawn is exactly as it was. That this outlasts
a reload is only tested.

**A ball is never less than the clay in the pot as it's thrown.** That pot is solid from the base
straight down, since a foot is cut later, and the allowance for trimming is added to all of it. This
is only tested, against footed cylinders of any size and the jar's drawing.

**The clay for an order is exactly enough for its balls.**

- Proved: in either units, it's the pot's ball and the lid's, once they're rounded for showing, times
  the number of pots.
- Only tested: that a ball is rounded up to the next ounce, the writing out of a weight, and that each
  part of the page shows that one.

**Trimming only takes clay away.** The trimmed outline lies within the thrown one, once that has shrunk
to leather hard, and they have the same inside.

- Proved: a foot's corners are within a disc as wide as the base and as tall as the foot. Every other
  point of the trimmed outline, inside and out, is the thrown one's. This assumes that the foot's
  height and ring aren't negative.
- Only tested: that the thrown pot has all of that disc, and that the shading is just the clay that's
  taken away. Both are tried at random points in footed pots of many shapes.

**A wet or leather-hard size reads as the step that's nearest to the exact one.** A step is 1 mm, or
0.1 mm under 2 cm. In inches it's a sixteenth, or a thirty-second under an inch and for a lid's fit.

- Proved: in any clay and either units, the size is worked out from its fired one and rounded to that
  step, and a half goes up. That's for a size that isn't negative.
- Only tested: the writing out of a rounded size, and that each part of the page shows that one.

**A leather-hard size is never under its fired size or over its wet one.**

- Proved: that holds before and after rounding, in either units. The size is the exact wet one less
  the share that the clay has lost, to within 0.005 mm. That share is the sheet's `leather hard`, or else
  40% of the shrinkage to the nearest tenth of a percent. It's never over the shrinkage.
- Only tested: that any share up to the shrinkage is accepted, which line is marked, and which size
  each label gives, such as the depth or the floor to leave.

**Neither the stage nor `leather hard` changes a fired size, a wet size, the capacity or a ball.**

- Proved: two good sheets which differ only in a `leather hard` entry give the same fired pot, wet
  sizes, capacity and balls.
- Only tested: that the page shows the same ones at both stages.

**A fit never gives a pot that needs a heavier ball than was asked for.** A search proposes a size,
and the sheet that has it is read and checked on every call.

- Proved: the page's estimate of a fitted pot's ball, without its lid, is the grams that were given
  rounded down to 10 g, and so is never more. In inches it's shown rounded up to an ounce, and can then
  read as more.
- Only tested: that the estimate is enough clay for the pot, and reading the weight from the field.
  Also that a size is found when there is one, and that it's the one with the most clay, though neither
  always holds where the clay falls and then rises with the size.

**A fit changes one line of the sheet at most, and leaves no line marked.**

- Proved: a fitted sheet has as many lines as before, and only the line of the measurement that gives
  way can differ. A sheet with a marked line is never fitted. A fitted one has no marked line, which is
  checked on every call.
- Only tested: which measurement gives way, that its line keeps its name and its note, and that a fit
  is one step for Undo.

**Nothing that's done while typing a weight changes the sheet, until that weight is tried.** This is
only tested, with the Undo and Redo keys pressed in many orders.

Messages, undo, files and the saving of sheets are only tested. REVIEWS.md has cases where something
that's only tested was found to go wrong. Of its bugs, three are still there: a fit can miss, a long
caption on a template is cut off, and on a phone a tagine's capacity covers the weight of its lid's ball.

## Choices that the brief left open

- Shrinkage is a share of the wet size, is the same in every direction, and is taken to a tenth of a
  percent, up to 30%. A fired measurement can't name the clay.
- A wall can be from 1 mm to 3 cm thick, and any other size can be up to 2 m. A fired size is taken to
  the nearest 0.01 mm, so `3/16 in` is 4.76 mm, and its wet and leather-hard sizes start from that. A
  name of your own can be negative, and then a half is rounded away from zero.
- A wall is measured square to its surface. One that flares turns upright just under its lip or
  gallery, so that it keeps both its thickness and its opening. If the belly is too near the top to
  leave room for that, the wall is marked, or the lip if that's thinner. Beside a sharp waist, a wall
  is drawn a little too thick.
- If a lid and its flange are both too tight, both are marked. A lid that only rests on the rim has to
  reach past the middle of the rim's top.
- A saved sheet is checked afresh as it opens. If even its last good version has a lid that doesn't
  fit, it has no drawing until that's mended.
- The lid that the page offers needs a ledge of 2.5 mm, if it has a gallery. The flange that it offers
  needs a wall of 2 mm, if it hasn't. On a finer pot, they're marked for too little overlap.
- A capacity is out of reach if sizes in steps of 0.01 mm can't come within 1% above it. If it's an
  impossible wall that stops the pot from growing, that's marked too.
- Capacity is to the gallery, or to the brim if there's none. It doesn't allow for glaze or a flange.
- A ball has a quarter added for trimming unless the sheet says otherwise, and is rounded up to 10 g.
  A clay of your own is taken to weigh 1.9 g to a milliliter.
- A weight's numbers are written as a sheet's are, so `1 1/2 lb` and `1,2 kg` are read, and `1,200 g`
  isn't. Only ounces can follow pounds, and only grams can follow kilograms. A weight under 10 g is
  read, but no pot has that ball. In inches a ball is still shown rounded up to an ounce.
- A fit writes its size in the units that are shown, to 0.01 mm, and picks that line. Once it has
  replaced a `to hold`, the next fit or capacity button chooses a measurement as on any sheet without one.
- If two separate runs of sizes have the ball, a fit takes the one nearer to the pot's present size.
  It starts from that size, and from others an eighth apart up to 2 m, so it could miss a separate band
  of sound pots that's narrower than that. Even where the clay only rises with a size, if it hardly
  changes, the outline's rounding can leave another size with a few hundredths of a gram more.
- The Ball field keeps its weight from one sheet to the next, until a reload. From the first key of a
  weight until it's tried, the Undo keys in that field take back only its own typing, and none from
  before the sheet was last typed in. Once it has been tried, they're the sheet's again.
- A clay's note has the name and the shrinkage as they were written, even if they're marked. A clay
  with no name is noted as "your clay". There's no note for an unchanged stock clay, or a second time.
- A stock clay with a `leather hard` line is still shown as in use. Even its own button removes that
  line. A note at the end of the line stays, on a line of its own.
- While the shrinkage is marked or missing, `leather hard` is marked only if it can't be read. The line
  that the page offers starts at the estimate.
- Depth leads to the body's height, and Depth to cut to the foot's. If the sheet has no line for them,
  Inside the ring leads to the foot's width, Floor to leave to the foot's height, and Trimming's Floor
  to the wall.
- On a footed pot, "At the wheel" has the floor to leave in place of the wet floor, which the foot
  would be cut through. "At trimming" lists the foot's width and height by the names of their labels.
- A printed drawing is at most 11 cm tall, to leave room for both lists.
- Dismissing the notice of damaged data erases that data, in every tab. If the sheets are damaged again
  before then, each save has its own download.
- Every line of a circle is marked, and a line that only waits for one isn't. When two sizes
  conflict, the part is marked and not the whole, so it's the floor that's too thick for the height.
- Messages are in the same units as the figures, and so are their examples. A size is rounded, to a
  thirty-second in inches, unless it would then read as nothing or as the limit that it breaks. Then
  it's given exactly. A fixed limit always is, so 1 mm is 0.0394 in.

## The code

site/src/rules goes from text to a plan, and has no vars or views. Its longer lemmas are in
site/src/rules/proofs. site/src/drawing lays a plan out, site/src/desk.stet has the state, and
site/src/views has the views.

It uses Stet's look, code_view, panes, data_table, undo, tabs, menus, dialog, toasts, tooltips,
icons and the file button from uploads. These parts might have fitted, and were left:

- zoomable, since the drawing is laid out again for a phone, where a drag on it has to scroll.
- shortcuts, since the only keys are Undo and Redo, and it leaves those to a text field.
- combobox, since a sheet has few names, and a list at the caret would cover them.
- sortable, since the sheets are tabs, in the order that they were made.
- the drop zone in uploads, since it also takes pastes, and those belong to the sheet.
- a toast for damaged data, since that notice has several buttons and has to outlast a reload.
