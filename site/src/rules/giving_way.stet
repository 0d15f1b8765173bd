// Chooses the measurement that's rewritten when the potter asks for another capacity or ball.
import ./calculation { Calculation }
import ./measures { Measure }
import ./sheet { Entry, Sheet }

// It's the one that says "to hold". If none does, it's a main size that follows no other, so that
// the pot keeps the proportions that it was given.
pub fn entry_that_gives_way(written: Sheet) -> Entry? {
  calculation = Calculation(written.measurements)
  if calculation.request is some(request) { return written.measurements[request.position] }

  main_sizes = [Measure.height, Measure.belly, Measure.opening, Measure.base].filter_map(
    it => written.entry_for(it)
  )
  main_sizes.first_where(entry => calculation.sources(entry.line).is_empty())
    else try main_sizes.first()
}
