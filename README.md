# Wet Size Throwing Sheets

Write down the pot that you want out of the kiln, and see what to throw. The page turns a making
sheet into a cross section of the fired pot inside its wet outline, labeled with caliper settings,
capacity and the weight of the ball of clay.

It's written in Stet, whose pages are experimental, and it has been tried only in Chromium. It has no
server, and keeps your sheets in the browser.

    stet run --watch    # serves it, and needs Node 22.15 or later
    stet prove          # proves the claims
    stet test           # runs the tests, and needs Chromium
    stet release        # writes the site to site/dist

## Using it

    # Lidded jar

    [clay]
    name = Harbor Buff

    [body]
    height = to hold 650 ml
    belly = 105% of height
    base = 66% of belly
    wall = 5 mm  # Keep it even.

    [rim]
    opening = 70% of belly
    ledge = 5 mm
    seat = 7 mm

    [lid]
    width = rim opening - 1.5 mm

- Every size is a fired size, and can follow another. One can say `to hold`, and is worked out for
  you. The **?** button lists all that a sheet can say.
- Pick a line, or a label on the drawing, to adjust it with a slider. The clay and capacity buttons
  also just rewrite a line, so Undo takes any of it back.
- The five clays are made up. For your own, write its `shrinkage` under `[clay]`.
- The **…** menu prints the drawing with your notes, and downloads the sheet or a full-size template
  of the wet pot. To bring a sheet back, press **Open** or drop its file on the page.

## The rules that it keeps

The proofs are about plain functions, and cover the calls that return. All that the page shows is
only tested, by tests that read its figures back and measure its drawing against its own scale bar.

**Another clay changes the wet figures, and no fired one.** It's proved that two good sheets which
differ only in their clay entries give the same fired pot and figures. It's also proved that a wet
size shrinks back to its fired size, to within 0.005 mm, and that more shrinkage never gives a smaller
one. Sorting the text into entries, and the clay buttons' rewriting of it, are only tested.

**Capacity comes from the inside profile that's drawn.** `to hold` only steers a search for a size.
It's proved that the capacity is worked out from the very points that are the inside of the cross
section. The formula for a volume, and the search, are only tested.

**An impossible wall is marked at its own line.** Every pot is checked as it's built. It's proved that
none gets past those checks with a wall that closes up or is under 1 mm wide on a level cut, between
its floor and its gallery or rim, or with a lid that would fall in or is too wide for its gallery.
That sound pots are accepted, the other checks, and which line is marked are only tested.

**A circular dependency is marked at its own line.** It's proved that the search from a measurement
finds a circle exactly when that measurement is on one, and that no measurement has its turn before
those that it needs. Linking the names and marking the lines are only tested.

**The last good drawing stays.** It's proved that after any change of text, either that text is the
one to draw, or there's a problem to show and the plan that's drawn is exactly as it was. That this
outlasts a reload is only tested.

A ball's weight is an estimate, and is only tested. So are undo, files and the saving of sheets.

## Choices that the brief left open

- Shrinkage is a share of the wet size, is the same in every direction, and is taken to a tenth of a
  percent, up to 30%. A fired measurement can't name the clay.
- A wall can be from 1 mm to 3 cm thick, and any other size can be up to 2 m.
- Capacity is to the gallery, or to the brim if there's none. It doesn't allow for glaze or a flange.
- A ball has a quarter added for trimming unless the sheet says otherwise, and is rounded up to 10 g.
  A clay of your own is taken to weigh 1.9 g to a milliliter.
- Every line of a circle is marked, and a line that only waits for one isn't. When two sizes
  conflict, the part is marked and not the whole, so it's the floor that's too thick for the height.
- Messages about problems are metric, even while the figures are in inches.

## The code

site/src/rules goes from text to a plan, and has no vars or views. site/src/drawing lays a plan out,
site/src/desk.stet has the state, and site/src/views has the views.

It uses Stet's look, code_view, panes, data_table, undo, tabs, menus, dialog, toasts, tooltips,
icons and the file button from uploads. These parts might have fitted, and were left:

- zoomable, since the drawing is laid out again for a phone, where a drag on it has to scroll.
- shortcuts, since the only keys are Undo and Redo, and it leaves those to a text field.
- combobox, since a sheet has few names, and a list at the caret would cover them.
- sortable, since the sheets are tabs, in the order that they were made.
- the drop zone in uploads, since it also takes pastes, and those belong to the sheet.
