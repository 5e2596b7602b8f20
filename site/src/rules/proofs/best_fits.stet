// Says how far `closing_fits` has got, for its loops' invariants.
part of best_fits

// Counts through the readings, three to a leg.
spec fn BestFit.place(self) -> Int { 3 * @index + Int(@field) }

// Whether `fits` are those of the first `count` readings that close the loop, each once.
spec fn has_the_first(
  fits: [BestFit],
  count: Int,
  rows: [Row],
  legs: [Leg],
  errors: Errors,
) -> Bool {
  (every later in 0..fits.size {
    every earlier in 0..later { fits[earlier].place() < fits[later].place() }
  })
    and every fit: BestFit {
      fits.has(fit)
        == (fit.place() < count
          and fit.is_honest(rows, legs, errors)
          and fit.remaining.is_ordinary())
    }
}
