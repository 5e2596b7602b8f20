// Decides what to say about a loop.
import ./best_fits { BestFit, closing_fits }
import ./closure { Closure, closure_of, totals_of }
import ./instruments { Errors }
import ./row { Row }
import ./suspects { Suspect, rank, try_everything }
import ./traverse { Hitch, Traverse, follow, is_loop_through }

// `tried` counts the corrections that were tried, and `suspects` has those that help, best first.
// `best_fits` are those of the readings to resurvey.
pub data Inquiry {
  closure: Closure,
  suspects: List<Suspect>,
  tried: Size,
  best_fits: List<BestFit>,
}

// Whether no slip in copying would close the loop, but a misread instrument could.
pub fn Inquiry.points_to_resurvey(self) -> Bool {
  not @best_fits.is_empty() and not @suspects.any(suspect => suspect.closes_the_loop())
}

pub type Verdict = unfinished(Hitch) | ordinary(Closure) | blunder(Inquiry)

pub data Diagnosis { traverse: Traverse, verdict: Verdict }

pub fn diagnose(rows: [Row], errors: Errors) -> Diagnosis {
  spec legs = result.traverse.legs

  // A verdict is given on every finished loop and on nothing else, and is about the typed readings.
  claim (result.verdict is :unfinished(_)) == (result.traverse.hitch is not none)
  claim every stations: List<Text> {
    if is_loop_through(rows, stations) { result.verdict is not :unfinished(_) }
  }

  claim if result.verdict is not :unfinished(_) {
    result.traverse.is_round(rows) and result.closure() == closure_of(legs, errors)
  }

  // A loop that's within the expected error is never accused, and one that's beyond it always is.
  claim if totals_of(legs, errors).is_within_expected_error() { result.verdict is not :blunder(_) }
  claim if result.closure() is some(closure) {
    (result.verdict is :ordinary(_)) == closure.is_ordinary()
  }

  // The suspects are all the copying mistakes that would close the loop or narrow its gap.
  claim every suspect in result.suspects() { suspect.is_possible(rows, legs, errors) }
  claim if result.verdict is :blunder(inquiry) {
    every suspect: Suspect {
      inquiry.suspects.has(suspect)
        == (suspect.is_possible(rows, legs, errors)
          and (suspect.remaining.is_ordinary()
            or suspect.remaining.distance < inquiry.closure.distance))
    }
  }

  // A reading that's known to match the notes is never blamed on copying.
  claim every suspect in result.suspects() {
    not rows[suspect.correction.index].cell(suspect.correction.field).is_marked
  }

  claim every later in 0..result.suspects().size {
    every earlier in 0..later {
      result.suspects()[earlier].is_no_worse_than(result.suspects()[later])
    }
  }

  // The readings to resurvey are all those whose best fit closes an accused loop, each once.
  claim every fit: BestFit {
    result.best_fits().has(fit)
      == (result.verdict is :blunder(_)
        and fit.is_honest(rows, legs, errors)
        and fit.remaining.is_ordinary())
  }

  claim every later in 0..result.best_fits().size {
    every earlier in 0..later {
      result.best_fits()[earlier].comes_before(result.best_fits()[later])
    }
  }

  traverse = follow(rows)
  if traverse.hitch is some(hitch) { return Diagnosis { traverse, verdict: :unfinished(hitch) } }

  closure = closure_of(traverse.legs, errors)
  if closure.is_ordinary() { return Diagnosis { traverse, verdict: :ordinary(closure) } }

  tried = try_everything(rows, traverse.legs, errors)
  best_fits = closing_fits(rows, traverse.legs, errors)
  inquiry = Inquiry { closure, suspects: rank(tried, closure), tried: tried.size, best_fits }
  Diagnosis { traverse, verdict: :blunder(inquiry) }
}

pub fn Diagnosis.closure(self) -> Closure? {
  match @verdict {
    :unfinished(_) => none
    :ordinary(closure) => closure
    :blunder(inquiry) => inquiry.closure
  }
}

pub fn Diagnosis.suspects(self) -> [Suspect] {
  if @verdict is :blunder(inquiry) { inquiry.suspects } else { [] }
}

pub fn Diagnosis.best_fits(self) -> [BestFit] {
  if @verdict is :blunder(inquiry) { inquiry.best_fits } else { [] }
}
