import ../testing/figures { lengths_in }
import ./clay { Shrinkage }

test "a size that's just halfway between two steps goes up" {
  clay = Clay { name: "Test", shrinkage: 200, measured_drying: 0 }
  (fired, written) = each((8040, "10.1 cm"), (8039, "10.0 cm"), (404, "5.1 mm"), (403, "5 mm"))
  expect each(Stage.throwing, :trimming).written_size(fired, clay, :metric) == written
}

test "as it's written, every size is within half a step of the true one" (
  shrinkage: Shrinkage,
  start: u16,
  stage: Stage,
  shown: Units,
  is_fine: Bool,
) {
  clay = Clay { name: "Test", shrinkage }
  lost = if stage is :throwing { 0.0 } else { F64(clay.drying()) / 1000.0 }

  // That's enough sizes to pass a halfway point, whatever the step.
  for fired in Int(start)..Int(start) + 160 {
    true_mm = F64(fired) / 100.0 / (1.0 - F64(shrinkage) / 1000.0) * (1.0 - lost)
    step = match shown {
      :metric => if true_mm < 20.0 { 0.1 } else { 1.0 }
      :imperial => if is_fine or true_mm < 25.4 { 25.4 / 32.0 } else { 25.4 / 16.0 }
    }

    written = lengths_in(stage.written_size(fired, clay, shown, is_fine))[0]
    expect (written - true_mm).abs() < step / 2.0 + 1e-9
  }
}
