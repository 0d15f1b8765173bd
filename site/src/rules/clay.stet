// Clays, and the arithmetic that goes from a fired size back to a wet one.
import math { pi }
import ./units { Drawn, Length, Volume, ml }

// How much of its wet length a clay has lost once it's fired, in thousandths.
pub type Shrinkage = Int where 0 <= it <= 300

// The clay that's added to a ball for trimming and slurry, in thousandths of what stays in the pot.
pub type Allowance = Int where 0 <= it <= 2000

// The clays that the page offers, which are all made up. `density` is wet, in grams to a liter.
pub table Stock | title: Str       | shrinkage: Shrinkage | density: Size | about: Str {
  raku          | "Gritstone Raku" | 70                   | 1980          | "Coarse and forgiving"
  red           | "Brickfield Red" | 95                   | 1940          | "Soft earthenware"
  buff          | "Harbor Buff"    | 120                  | 1900          | "Everyday stoneware"
  black         | "Peat Black"     | 140                  | 1920          | "Dark, fine stoneware"
  porcelain     | "Moon Porcelain" | 170                  | 1820          | "White and willful"
}

pub fn Stock.named(name: Str) -> Stock? {
  claim if result is some(stock) { stock.title.equals_no_case_ascii(name) }
  claim if result is none {
    every stock: Stock { not stock.title.equals_no_case_ascii(name) }
  }

  Stock.all.first_where(stock => stock.title.equals_no_case_ascii(name))
}

// A clay has these unless its sheet, or the stock clay that it names, gives others.
pub const unnamed_clay = "your clay"
pub const usual_density = 1900
pub const usual_trimming = 250

// `measured_drying` is how much of its wet length it has lost at leather hard, if the sheet says.
pub data Clay {
  name: Text,
  shrinkage: Shrinkage,
  measured_drying: Shrinkage? = none,
  density: Size = usual_density,
  trimming: Allowance = usual_trimming,
} where (measured_drying else 0) <= shrinkage

// How much of its wet length a clay has lost at leather hard, in thousandths.
pub fn Clay.drying(self) -> Shrinkage {
  claim result <= @shrinkage

  // An estimate is 40% of the shrinkage, to the nearest thousandth.
  claim match @measured_drying {
    some(measured) => result == measured
    none => (100 * result - 40 * @shrinkage).abs() <= 50
  }

  @measured_drying else ((4 * @shrinkage + 5) / 10)
}

// The stock clay whose color this one is drawn in.
pub fn Clay.likeness(self) -> Stock { Stock.named(@name) else Stock.buff }

// The same allowance for trimming, with another clay.
pub fn Clay.swapped_for(self, stock: Stock) -> Clay {
  Clay {
    name: stock.title,
    shrinkage: stock.shrinkage,
    density: stock.density,
    trimming: @trimming,
  }
}

// The name isn't enough, since a sheet can give a stock clay another shrinkage. Measuring it at
// leather hard doesn't make it another clay.
pub fn Clay.is_stock(self, stock: Stock) -> Bool {
  Clay { ..self, measured_drying: none } == @swapped_for(stock)
}

// How large a fired size is drawn when it's wet. Shrinkage is a share of the wet size, so 12% calls
// for dividing by 0.88, and adding 12% to the fired size would leave the pot too small.
pub fn Clay.wet(self, fired: Length) -> Drawn {
  // What's drawn at this size shrinks to the fired one, to within half of a Length's unit.
  claim (Int(result) * (1000 - @shrinkage) - fired * 1000).abs() <= 500
  claim if fired >= 0 { Int(result) >= fired }

  left = 1000 - @shrinkage
  Drawn((fired * 1000 + left / 2).floor_div(left))
}

pub proof fn more_shrinkage_is_never_thrown_smaller(less: Clay, more: Clay, fired: Length) {
  require fired >= 0 and less.shrinkage <= more.shrinkage
  claim less.wet(fired) <= more.wet(fired)
}

// A lid that clears its opening when they're fired is also drawn clear of it when they're wet.
pub proof fn what_fits_fired_fits_wet(clay: Clay, lid: Length, opening: Length) {
  require lid < opening
  claim clay.wet(lid) < clay.wet(opening)
}

// How large a fired size is drawn when it's leather hard. Shrinking the drawn wet size would round
// twice, which could take away some of a lid's play.
pub fn Clay.leather_hard(self, fired: Length) -> Drawn {
  // It's the exact wet size less the drying, to within half of a Length's unit.
  claim 2 * (Int(result) * (1000 - @shrinkage) - fired * (1000 - @drying())).abs()
    <= 1000 - @shrinkage
  claim if fired >= 0 { Drawn(fired) <= result <= @wet(fired) }

  left = 1000 - @shrinkage
  Drawn((fired * (1000 - @drying()) + left / 2).floor_div(left))
}

// The grams to weigh out for a piece that has this much clay in it once it's fired. It's rounded up
// to ten grams.
pub fn Clay.ball_weight(self, fired: Volume) -> Int {
  growth = 1000.0 / F64(1000 - @shrinkage)
  wet_ml = F64(fired) / F64(ml) * growth.powi(3)
  grams = wet_ml * F64(@density) / 1000.0 * F64(1000 + @trimming) / 1000.0
  (grams / 10.0).ceil().to_int_clamped() * 10
}

// How wide a round ball of that weight is.
pub fn Clay.ball_width(self, grams: Int) -> Length {
  wet_ml = F64(grams) * 1000.0 / F64(@density)
  ((wet_ml * 6.0 / pi).cbrt() * F64(units.cm)).round().to_int_clamped()
}
