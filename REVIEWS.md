# Reviews

## 2027-01-08, at 30cd3ea

### What was tried

- In Chromium, with real keys and clicks: odd weights in both units, fitting twice, the Undo keys, two
  tabs, deleting a sheet and bringing it back, a reload, full storage, a phone, the printout and the
  template. The cup was fitted to its lightest and heaviest balls.
- The proved rules, on the page: a circle, and walls, lids and `leather hard` just past their limits.
  37 generated sheets each had their clay changed and were given a ball, and each fit was undone. No
  proved rule was broken.
- The rules alone, outside the page: fits of about 1,600 generated pots were compared with a sweep of
  the size that gives way. 3,000 more sheets with extreme sizes gave no panic.

### Bugs, worst first

Each was seen on the built page, except where it says otherwise.

**1. Ctrl+Z in the Ball field undoes typing in the sheet.**

- Input: on the sample jar, type over the 5 of `wall = 5 mm` to make it 6. Click Ball, type `600 g`,
  and press Ctrl+Z twice.
- Right answer: the field empties, and the wall stays 6 mm. README.md says that while a weight is being
  typed, the Undo keys belong to the field.
- What it did: the second press put the wall back to 5 mm, saved that, and moved the focus into the
  sheet. With a newly typed note, `# Wax the gallery before glazing.`, it left just `#`, and the next
  weight went into the sheet as `#1 kg`. The Undo button brings the text back, but only until a reload.

**2. A fit says that no pot has a ball, when one does.**

- Input: fit this bottle to `800 g`.

      [clay]
      name = Harbor Buff
      [body]
      height = 20 cm
      belly = 12 cm
      belly height = 8 cm
      base = 8 cm
      wall = 5 mm
      [rim]
      opening = 6 cm
      neck = 4 cm

- Right answer: a height of about 12.5 cm. With 12.4 cm or 12.5 cm typed by hand, nothing is marked and
  the ball reads 800 g. The ticket refuses a fit only if no sound pot has that ball. This isn't the
  separate band that README.md excuses, since the sweep found the bottle sound from 12.05 cm up.
- What it did: it said "No pot has that ball, with the other sizes on this sheet."
- It can also miss the size with the most clay, as seen outside the page. Give the bottle
  `belly height = 10 cm`, `wall = 8 mm`, `opening = 4 cm` and no neck, and fit it to 1200 g. It got
  10.115 cm, but 10.427 cm has the same ball and 1.2 g more clay. README.md allows a few hundredths of
  a gram.

**3. A flange with exactly 1 mm of play is refused at some capacities.**

- Input: in the sample tea caddy, make the wall 6 mm, and replace `neck = 9 mm` with
  `thickness = 3 mm`. Press "A little less" twice.
- Right answer: a 380 ml caddy. Its flange is `rim opening - 1 mm`, its shoulder widens below the
  mouth, and README.md says that a lid with exactly 1 mm is accepted.
- What it did: it marked line 23, "This flange has 0.99 mm of play in a gap of 5.7 cm. It needs 1 mm."
  So it did at 300 ml and from 340 to 370 ml, though it draws the same sheet at 250, 280, 390 and
  400 ml. Fits to `600 g` and `650 g` are refused too, though `550 g` and `700 g` work.

**4. A template's caption is cut off, and loses the clay.**

- Input: give the ticket's cup the title `# Espresso cup for the Ferry Café` and Moon Porcelain. In
  Trimming, download the full-size template.
- Right answer: the whole caption. A template is only the right size for one clay, and nothing else on
  it says which.
- What it did: the caption ran off the edge at "in Moon P". With the title
  `# Espresso cup for the counter at the Ferry Café`, it stopped at "leather hard (estima".

### For the owner to decide

README.md names each of these, so they aren't counted as bugs.

- **A second fit can change another measurement.** Take a pot with `height = 11 cm`,
  `belly = to hold 650 ml`, `base = 66% of belly`, `opening = 70% of belly` and a 5 mm wall, in Harbor
  Buff. Fitted to `600 g`, it stays 11 cm tall and is 10.2 cm wide. Fitted to `1 kg` first and then to
  `600 g`, it's 4.7 cm tall and 15.3 cm wide. No message says that the height now gives way. Should
  the sheet remember which measurement she chose?
- **In inches, a fitted ball can read heavier than she asked for.** The cup fitted to `12.5 oz` reads
  "about 13 oz", and fitted to `600 g` it reads "about 1 lb 6 oz", which is 624 g. She has enough clay,
  but the page seems to say that she hasn't.
- **Some usual ways to write a weight are refused:** `1,200 g` and `0,750 kg`. So are `1½ lb`,
  `1 lb, 4 oz` and `1 lb. 4 oz.`, which README.md doesn't mention. The message asks for a weight above
  zero with a unit, and all of these are.

## 2027-01-08, a second review, at 0fbc162

The code hasn't changed since the first review, so its bugs are still open. This one looked elsewhere.

### What was tried

All of it was on the built page in Chromium. Touch and phones were emulated.

- 3,780 generated mugs, bowls, plates, jars and bottles were typed in. For the 3,749 that were drawn,
  the capacity, ball, height, belly and wall were measured from the drawing, and each was asked
  `to hold` its own capacity by its height and by its opening. Nothing disagreed.
- 86 random sessions of 45 steps, with buttons, sliders and typing. Each ended with the same figures as
  a freshly loaded page, and Undo led back to the sample exactly.
- On each sample: 30 presses of each capacity button in both units, and every line that the page offers.
- Files that were empty, cut short, doubled, nearly 50 KB or in other encodings, and downloads with
  signs in the title. Also 150 sheets, blocked storage, a frozen tab, the Back button, dragged and
  composed text, and printing in dark mode and from a phone. No work was lost, and nothing panicked.

### Bugs, worst first

**1. In inches, the clay for an order isn't enough for its balls.**

- Input: on the sample jar, press "inches", and read the clay under "At the wheel".
- Right answer: at least 49 lb 8 oz for all 24. The same list has her weigh out 1 lb 12 oz for each pot
  and 5 oz for each lid, and that's 24 times 33 oz. In grams the three figures do add up.
- What it did: it said 47 lb 10 oz, there and beside `pots = 24`. After 23 jars, that leaves 3 oz for
  the last one.

**2. On a touch screen, the slider keeps an old range, and makes the size jump.**

- Input: on a phone, open the ticket's cup, tap the Height label, and drag the slider a little with a
  finger. Fit the pot to `1.2 kg`, which makes it 20.9 cm tall. Then drag the thumb 18 px to the left.
- Right answer: a slider centered on 20.9 cm. With a mouse it is, and the same drag gives 17.6 cm.
- What it did: the slider still ran from 5 to 15 cm, with its thumb at the end. The drag wrote
  `height = 13.2 cm`, and the slider couldn't go back above 15 cm.

**3. The open sheet's tab can be out of sight.**

- Input: in a window 1280 px wide, start with the samples, and press "Duplicate this sheet" four times.
- Right answer: the new sheet's tab is shown as the open one. Copies have the same title, so nothing
  else says which of them she's changing.
- What it did: the row of tabs didn't move, and none that could be seen was selected. A new sheet's
  tab stays hidden after a reload too. The row has no scroll bar, and a mouse's wheel doesn't move it,
  so it takes the keyboard or a sideways scroll to reach the eighth sheet. At 1024 px it's the sixth.

**4. On a phone, a tagine's capacity is written over the ball for its lid.**

- Input: this sheet, on a phone 390 px wide.

      [clay]
      name = Harbor Buff
      [body]
      height = 5 cm
      base = 22 cm
      wall = 6 mm
      [rim]
      opening = 26 cm
      ledge = 7 mm
      seat = 8 mm
      [lid]
      width = opening - 2 mm
      dome = 20 cm
      knob = 4 cm

- Right answer: both figures can be read, as on a wide screen.
- What it did: "1674 ml" covered the weight in "and 2.86 kg for the lid". They overlap with a dome of
  18 cm too, but not with one of 16 cm.

### For the owner to decide

- **A line under the wrong heading is printed as a size to work to.** Give the cup `floor = 10 mm`
  under `[foot]`. The margin says "not used by anything", but the lists that are printed have no such
  warning. "At trimming" has both "floor 10.8 mm" and "floor 5.4 mm", and the floor to leave is only
  enough for the thinner one. Should the lists leave out a line that nothing uses?
- **A fluid ounce is the US one, and neither the page nor README.md says so.** A British pint, written
  as `to hold 20 fl oz`, holds 592 ml and not 568 ml.
- **A clay's name can't have `#` in it,** though many that are sold do. `name = Standard #182` is shown
  as "Standard". A clay button then leaves `name = Moon Porcelain  #182`, and the note "Was Standard".
- **The slider turns a line's first number, and not its size.** Pick the jar's Foot in Trimming, and
  "Increase" makes it narrower, since it's `base - 4 mm`. The jar's Lid gets no slider, though the page
  says to pick a label for one.
- **"A little less" can be a sixth less.** It takes 420 ml to 350 ml, though it takes 400 ml to 390 ml.
- **A sheet that was saved as UTF-16 or Windows-1252 can't be opened.** The jar, with its "Café", gets
  the message that it "isn't a making sheet".
- **A phone on its side starts with hardly any of the pot in view.** At 844 by 390 px, the drawing's
  pane is 80 px tall, and the stage switch takes half of that.
