// The sheets that the page comes with.

pub table Sample | title: Str     | text: Str {
  jar            | "Lidded jar"   | jar
  bowl           | "Noodle bowl"  | bowl
  caddy          | "Tea caddy"    | caddy
  carafe         | "Table carafe" | carafe
  beaker         | "Plain beaker" | beaker
}

const jar = """
  # Lidded jar
  # For the counter at the Ferry Café.

  [clay]
  name = Harbor Buff
  pots = 24

  [body]
  height = to hold 650 ml
  belly = 105% of height
  belly height = 55% of height
  base = 66% of belly
  wall = 5 mm
  # Throw a cylinder, then swell it.

  [foot]
  width = base - 4 mm
  height = 5 mm
  # Trim when leather hard.

  [rim]
  opening = 70% of belly
  ledge = 5 mm
  seat = 7 mm
  # Split the rim for the gallery.

  [lid]
  width = rim opening - play
  play = 1.5 mm
  dome = 14% of width
  knob = 22 mm
  # Throw on the same day as the jars.

  """

const bowl = """
  # Noodle bowl
  # Deep enough for broth.

  [clay]
  name = Peat Black
  trimming = 35%
  pots = 16

  [body]
  height = 50% of rim opening
  base = 42% of rim opening
  curve = 68%
  wall = 5 mm
  floor = wall + 1 mm
  # Rib the inside into one curve.

  [foot]
  width = base
  height = 9 mm
  ring = 6 mm
  # Tall enough to grip for glazing.

  [rim]
  opening = to hold 1.1 l
  thickness = 4 mm
  # Finish with a chamois.

  """

const caddy = """
  # Tea caddy
  # Its lid is held by a flange.

  [clay]
  name = Moon Porcelain
  pots = 10

  [body]
  height = to hold 400 ml
  belly = 80% of height
  belly height = 70% of height
  base = 80% of belly
  curve = 85%
  wall = 4 mm

  [rim]
  opening = 66% of belly
  neck = 9 mm
  # Keep the neck dead upright.

  [lid]
  width = rim opening + 14 mm
  flange = rim opening - 1 mm
  dome = 6 mm
  knob = 16 mm
  # Throw upside down, off the hump.

  """

const carafe = """
  # Table carafe
  # One for each table, for tap water.

  [clay]
  name = Brickfield Red
  trimming = 15%
  pots = 12

  [body]
  height = to hold 1 l
  belly = 62% of height
  belly height = 32% of height
  base = 68% of belly
  curve = 50%
  wall = 5.5 mm
  floor = 7 mm
  # Sponge it dry before collaring in.

  [rim]
  opening = 4.6 cm
  neck = 18% of height
  # Wide enough for a bottle brush.

  """

const beaker = """
  # Plain beaker

  [clay]
  name = Harbor Buff

  [body]
  height = 10 cm
  base = 6.5 cm
  wall = 4 mm

  [rim]
  opening = 7.5 cm

  """
