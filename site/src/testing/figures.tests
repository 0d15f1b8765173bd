// Reads back the figures that the page writes, without any help from its own code.

pub fn number_in(text: Str) -> F64 {
  text.words().list().filter_map(word => word.to_float()).first() else panic("no number in {text}")
}

// Each length that some words give, in millimeters.
pub fn lengths_in(text: Str) -> List<F64> {
  var found = List<F64>()
  var count: F64? = none
  for word in text.words() {
    (top, bottom) = word.cut('/')
    if top.to_float() is some(number) {
      count = (count else 0.0) + number / (bottom?.to_float() else 1.0)
    } else if count.take() is some(total) {
      found.push(
        total * match word.first_bytes(2) {
          "mm" => 1.0
          "cm" => 10.0
          "in" => 25.4
          else => panic("{word} isn't a unit of length")
        }
      )
    }
  }

  // Rounding takes away only the error of floating point.
  found.map(it => it.round_to(9))
}

expect lengths_in("0.975 in, 3 1/2 in and 8.0 cm.") == [24.765, 88.9, 80.0]

pub fn grams_in(shown: Str) -> F64 {
  shown.words().list().chunks(2).list().sum(pair => {
    count = pair[0].to_float() else panic("{shown} isn't a weight")
    count * match pair[1] {
      "g" => 1.0
      "kg" => 1000.0
      "oz" => 28.349523125
      "lb" => 453.59237
      else => panic("{shown} isn't a weight")
    }
  })
}
