# Wet Size Throwing Sheets

Clay shrinks as it dries and is fired, so a potter has to throw a pot larger than she wants it. On this
page she writes a making sheet with the sizes that she wants out of the kiln. The page draws the fired
pot inside the outline to throw, and labels it with caliper settings, its capacity and the weight of
its ball of clay. It does the same for trimming, when the pot is *leather hard*, which means partly
dry and firm enough to cut.

The page has no server, and keeps its sheets in the browser. It's written in Stet, whose pages are
experimental, and it has been tried only in Chromium. The first of these commands starts it, at the
address that it prints.

```sh
stet run --watch    # serves the page, and needs Node 22.15 or later
stet prove          # proves the claims
stet test           # runs the tests, and needs Chromium
stet release        # writes the site to site/dist
```

## A first sheet

Paste this over the sheet that's open.

```ini
# Lidded jar

[clay]
name = Harbor Buff

[body]
height = to hold 650 ml
belly = 105% of height
base = 66% of belly
wall = 5 mm  # Keep it even.

[rim]
opening = 70% of belly
ledge = 5 mm
seat = 7 mm

[lid]
width = rim opening - 1.5 mm
```

Every size is a fired size, and can follow another. One size can say `to hold`, and the page works it
out. Harbor Buff is one of five made-up stock clays. The **?** button lists all that a sheet can say.
A line with a mistake is *marked*, and a *good* sheet has no marked line.

This lid sits in a *gallery*, which is a step inside the rim. Its `ledge` juts in by 5 mm, and its
`seat` is 7 mm below the top. A lid can also be held by a *flange*, which is a ring that hangs from it
into the pot. The room that either has to slide is its *play*.

The page says that this jar holds 650 ml, and takes a ball of about 710 g, with 90 g more for the lid.
The switch above the drawing chooses between the two stages, Throwing and Trimming.

| Label   | Throwing | Trimming | Fired   |
|---------|----------|----------|---------|
| Height  | 12.3 cm  | 11.7 cm  | 10.8 cm |
| Wall    | 5.7 mm   | 5.4 mm   | 5 mm    |
| Lid     | 8.9 cm   | 8.4 cm   | 7.8 cm  |
| Opening | 9.0 cm   | 8.6 cm   | 8.0 cm  |

## What's proved, and what's only tested

What's proved holds for every sheet, and what's only tested has been tried on examples. The proofs
start once a sheet's text has been sorted into entries, such as `wall = 5 mm`, and end at the figures
that are worked out. They're about unrounded figures unless they say otherwise. They say that an answer
is right, and not that the page always reaches one.

So it's only tested that the page reads entries, formulas and names correctly, that it marks the right
line (except for a circle), and that it writes a figure out correctly and shows the same one
everywhere. The tests read the figures back, and measure the drawing against its own scale bar.

**Another clay changes the wet figures, and no fired one.** It's proved that two good sheets which
differ only in their clay give the same fired pot and figures, and that a pot which is drawn in one
clay is drawn in any other that's accepted. It's also proved that the clay, trimming and number of pots
are the sheet's, and that a written shrinkage overrides a stock clay's. Which clays are accepted is
only tested.

**A wet or leather-hard size reads as the step that's nearest to the exact one.** A step is 1 mm, or
0.1 mm under 2 cm. In inches it's a sixteenth, or a thirty-second under an inch. A half goes up. This
is proved for any size that isn't negative, in any clay and either units. In the drawing, it's proved
that a wet size shrinks back to within 0.005 mm of the fired one, that more shrinkage never makes it
smaller, and that a leather-hard size is within 0.005 mm of the exact one. Which size each label gives
is only tested.

**A leather-hard size lies between the fired and the wet one.** That's proved both as it's drawn and
as it's read. By then the clay has lost a share of its wet length, which a sheet can give under
`[clay]`, as in `leather hard = 5%`. It's proved that the share is that one, or else 40% of the
shrinkage to the nearest tenth of a percent, and is never over the shrinkage. It's also proved that
this line changes no fired size, wet size, capacity or ball on a good sheet. It's only tested that the
choice of stage doesn't either, and that any share from 0% up to the shrinkage is accepted.

**Capacity comes from the inside that's drawn.** It's proved to be worked out from those very points,
though the formula for a volume is only tested. A sheet that says `to hold`, and is drawn, holds what
it asked for or up to 1% more. A search proposes the size, and that rule is checked on every call. That
the search finds a size, and comes within 0.1% for the samples, is only tested.

**An impossible wall is marked at its own line.** Each pot is checked as it's built, and these things
are proved of any that passes. Every thickness on its sheet is from 1 mm to 3 cm. Its wall never closes
up. From floor to rim, in any direction, the wall is at least as thick as the sheet's wall or lip,
whichever is less. A lid's dome is nowhere thinner than the sheet says.

It's only tested that sound pots are accepted, that a wall or a dome isn't much too thick, and that a
wall has its full thickness below a thinner lip. The drawn floor and foot, and a pot's other checks,
are only tested too.

**A lid neither jams nor tips in.** This is checked on each pot's fired sizes, whatever the clay or the
units. It's proved that a lid has at least 1 mm of play in its gallery, and so has a flange, from the
mouth down to its tip. However far they let the lid slide, its edge rests on at least 1 mm of the ledge
or the rim. A lid with neither could be pushed right off. It has to reach past the middle of the rim's
top, and is only proved to cover the opening while it's centered or within the rim's outer edge.

It's only tested that exactly 1 mm is accepted, for a lid or for a flange in a pot that only widens
below its mouth, and that the lid and the ledge are drawn at the sizes that were checked.

**A lid or a flange reads smaller than the opening that it goes into.** In inches, a lidded pot shows
its opening, the inside of its ledge, its lid and its flange to a thirty-second. It's proved that once
they're rounded, a lid is less than its gallery, and a flange is less than the inside of the ledge, or
the opening if there's no ledge. That holds wet, leather hard and fired, in any clay and either units.

**Measurements that follow each other in a circle are marked.** It's proved that such a sheet is refused, and
that a line which only waits for the circle isn't marked as part of it. Each line of the circle is
marked, unless one has an unknown name, or the sheet has a line that couldn't be taken as an entry.

**A pot is built from its sheet's figures.** It's proved that each measurement is worked out after
those that it follows, that every one on a drawn sheet has a figure, and that the pot is given those
figures. It's only tested that a figure is the right answer to its formula, and that the outline has
the height and widths that it was given.

**The last good drawing stays.** It's proved that after any change, either the new text is drawn, or a
line is marked and the drawn pot is exactly as it was. That this outlasts a reload is only tested.

**Trimming only takes clay away.** It's proved that a foot's corners are within a disc as wide as the
base and as tall as the foot, assuming that its height and ring aren't negative. Every other point of
the trimmed outline, inside and out, is the thrown one's, shrunk to leather hard. It's only tested, at
random points in many footed pots, that the thrown pot has all of that disc, and that the shading is
just the clay that's cut away.

**A ball is never less than the clay in the pot as it's thrown.** That pot is solid from its base
straight down, since a foot is cut later. A quarter of all that clay is added for trimming, unless the
sheet says otherwise. The ball is rounded up to 10 g, and in inches up to an ounce as well. This is
only tested, against footed cylinders of any size and the sample jar's drawing.

**The clay for an order is exactly enough for its balls.** In either units, it's proved to be the pot's
ball and the lid's, as they're rounded for showing, times the number of pots.

**A fit never needs a heavier ball than was asked for, and changes one line at most.** A *fit* resizes
the pot for a weight that's typed in **Ball**. The pot's estimated ball, without its lid, is then that
weight rounded down to 10 g, though it can read as more in ounces. A search proposes the size, and
it's checked on every call that the new sheet is good and has that ball. It's proved that no line is
added or removed, that only the line which the capacity buttons would change can differ, and that a
marked sheet is never fitted. It's only tested which line that is, that it keeps its name and its
note, and that the search finds the size with the most clay. It [can miss](#known-limits).

## The other rules

These are only tested. Most are choices that the brief, SPEC.md, left open.

### Sizes and capacity

- `#` starts a note, even in a clay's name, so `name = Standard #182` names the clay "Standard".
- A size that isn't a thickness can be up to 2 m. A fired size is taken to the nearest 0.01 mm, so
  `3/16 in` is 4.76 mm, and its wet and leather-hard sizes start from that.
- A name of your own can be negative, and then a half is rounded away from zero.
- A wall is measured square to its surface, and is drawn a little too thick beside a sharp waist. One
  that flares turns upright just under its lip or gallery, to keep both its thickness and its opening.
  If the belly is too near the top for that, the wall is marked, or the lip if that's thinner.
- Capacity is up to the gallery, or the brim if there's none, and doesn't allow for glaze or a flange.
  A fluid ounce is the US one, of 29.57 ml.
- A capacity is out of reach if sizes in steps of 0.01 mm can't come within 1% above it. If it's an
  impossible wall that stops the pot from growing, that's marked too.

### Clays

- Shrinkage is a share of the wet size, and is the same in every direction. It's taken to a tenth of a
  percent, up to 30%. A fired measurement can't name the clay.
- For a clay of your own, write its `shrinkage` under `[clay]`. It's taken to weigh 1.9 g to a
  milliliter.
- A clay button leaves a note of the clay that it replaces, such as `# Was Yard clay, shrinkage 13.5%.`
  That has the name and shrinkage as they were written, even if they're marked, and calls a clay with
  no name "your clay". There's no note for an unchanged stock clay, and none is written twice.
- A stock clay with a `leather hard` line is still shown as in use. Any clay button, even its own,
  moves that line into the note. A note at the end of the line stays, on a line of its own.

### Marks and messages

- When two sizes conflict, the part is marked and not the whole, so it's the floor that's too thick for
  the height. If a lid and its flange are both too tight, both are marked.
- While the shrinkage is marked or missing, `leather hard` is marked only if it can't be read.
- Messages and their examples are in the same units as the figures. A size in a message is rounded, to
  a thirty-second in inches, unless it would then read as nothing or as the limit that it breaks. Then
  it's given exactly, as a fixed limit always is, so 1 mm is 0.0394 in.

### The two stages

- Throwing shows the wet pot, with its depth and the floor to leave. Trimming shows it leather hard,
  and shades the clay to cut away. The sheet's second column and the template follow the stage.
- The stage is remembered, as the units are, and is no part of a sheet or its Undo.
- On a footed pot, the list "At the wheel" has the floor to leave in place of the wet floor, which the
  foot would be cut through. "At trimming" gives the foot's width and height by their labels' names.

### Adjusting a sheet

- Pick a line, or a label on the drawing, to adjust it with a slider. Each of the slider's buttons goes
  to the first notch in its direction. Its ends stay put while it's dragged, and any other change to
  its number centers it again.
- The label Depth leads to the body's height, and Depth to cut to the foot's. If the sheet has no line
  for them, Inside the ring leads to the foot's width, Floor to leave to the foot's height, and
  Trimming's Floor to the wall.
- The page offers the lines that a sheet lacks. If one adds a second `height`, say, the lines that
  followed the first become `body height`. An offered `leather hard` starts at the estimate.
- The offered lid needs a ledge of 2.5 mm if the pot has a gallery, and the offered flange needs a wall
  of 2 mm if it hasn't. On a finer pot, they're marked for too little overlap.

### Fitting a pot to a ball

- Type a weight in **Ball**, such as `600 g`, `1.2 kg` or `1 lb 4 oz`, and press **Fit the pot** or
  Enter. The button is off while a line is marked. The field keeps its weight from one sheet to the
  next, until a reload.
- A weight's numbers are written as a sheet's are, so `1 1/2 lb` and `1,2 kg` are read, and `1,200 g`
  isn't. Only ounces can follow pounds, and only grams can follow kilograms. A weight under 10 g is
  read, but no pot has that ball.
- If the weight can't be read, or no pot is found, a message says so until the field or the sheet
  changes.
- A fit writes a plain size, to 0.01 mm in the units that are shown, and picks that line. Like the
  capacity buttons, it changes the line that says `to hold`. If none does, as after a fit, they choose
  a main size, and prefer one that follows no other.
- Of the neighboring sizes that give a sound pot with that ball, a fit looks for the one with the most
  clay. If two separate runs of sizes have the ball, it takes the run that's nearer the present size.

### Undo

- The clay buttons, the capacity buttons and a fit just rewrite the sheet, so each is one step for Undo.
- Each sheet keeps its own Undo until the page is reloaded, or another tab changes that sheet.
- Nothing that's done while typing a weight changes the sheet. From a weight's first key until it's
  tried, the Undo keys in Ball take back only that field's typing, and none from before the sheet was
  last typed in. Once it has been tried, they're the sheet's again.

### Saving and printing

- Each sheet has a tab, which comes into view when that sheet is opened and when the page loads. If the
  tabs don't all fit, their row has a scroll bar, and a mouse's wheel moves it too.
- The **…** menu prints the drawing that's shown, at most 11 cm tall, with the figures and notes for
  both stages. It also downloads the sheet or a full-size template. To bring a sheet back, press
  **Open** or drop its file on the page.
- A deleted sheet is gone once its notice closes.
- A saved sheet is checked afresh as it opens. If even its last good version has a lid that doesn't
  fit, it has no drawing until that's mended.
- If the saved sheets can't be read, the page opens with the samples, and a notice offers what was
  saved as a download. If they're damaged again, each save has its own. The notice outlasts edits and
  reloads, and dismissing it erases that data in every tab.

## Known limits

- A long title cuts off a template's caption, which loses the clay's name.
- On a phone, a tall lid's capacity covers the weight of its ball. A phone on its side starts with
  hardly any of the pot in view.
- A line that nothing uses is still printed in the lists.
- "A little less" can be a large step, as from 420 ml to 350 ml.
- A file has to be UTF-8 to be opened.
- A fit starts from the present size, and from others an eighth apart up to 2 m, so it could miss a
  separate band of sound pots that's narrower than that. Where the clay hardly changes with a size, the
  outline's rounding can leave another size with a few hundredths of a gram more.
- A fit can miss where the clay falls and then rises with the size, as it does with the height of a
  bottle whose shoulder is nearly flat. It can pass over a size, however far away, that uses up to 10 g
  more clay. A sweep of 150 bottles found one that was 2 cm away and used 9 g more. It can also say
  that no pot has the ball when one does. The bottle below is refused 800 g, though it has that ball
  when its height is typed as 12.5 cm.

```ini
[clay]
name = Harbor Buff
[body]
height = 20 cm
belly = 12 cm
belly height = 8 cm
base = 8 cm
wall = 5 mm
[rim]
opening = 6 cm
neck = 4 cm
```

## The code

Everything is under site/src, and a file's tests are beside it.

- rules/ goes from a sheet's text to a plan, which is all that the page draws, and has no vars or
  views. Start at rules/plan.stet. The longer lemmas are in rules/proofs.
- drawing/ lays a plan out, and views/ has the views, which app.stet puts together.
- desk.stet has the state, and commands.stet has what the buttons do to the open sheet. rescue.stet
  keeps damaged saves, undo_keys.stet says who gets the Undo keys, and files.stet opens and downloads
  files.
- testing/ has the sheets and helpers that the tests share.

The page uses Stet's look, code_view, panes, data_table, undo, tabs, menus, dialog, toasts, tooltips,
icons and the file button from uploads. Some other parts might have fitted, and were left.

- zoomable was left since the drawing is laid out again for a phone, where a drag on it has to scroll.
- shortcuts leaves Undo and Redo to a text field, and those are the page's only keys.
- combobox would cover a sheet's few names with a list at the caret.
- sortable isn't needed, since the sheets are tabs in the order that they were made.
- The drop zone in uploads also takes pastes, and those belong to the sheet.
- A toast can't tell of damaged data, since that notice has several buttons and outlasts a reload.
