import ../rules/diagnosis { Verdict }
import ../rules/spread { total_length }
import ../survey
import ../words

fn tone(verdict: Verdict) -> Literal {
  match verdict {
    :unfinished(_) => "is-unfinished"
    :ordinary(_) => "is-ordinary"
    :blunder(_) => "is-blunder"
  }
}

pub view VerdictBanner() {
  live summary = words.summary(survey.diagnosis, survey.notebook.rows)
  live length = total_length(survey.diagnosis.traverse.legs)

  <section
    class="verdict {tone(survey.diagnosis.verdict)}"
    id="verdict"
    tabindex="-1"
    aria-label="Verdict"
  >
    <div role="status">
      <h2>{@summary.headline}</h2>
      <p>{@summary.detail}</p>
    </div>
    if survey.diagnosis.closure() is some(closure) {
      percent = F64(closure.distance) * 1000.0 / F64(@length)
      <p class="figure">
        <strong>{words.distance(closure.distance, survey.unit)}</strong>
        <span>
          "gap in {words.distance(words.to_hundredths(@length), survey.unit)}, or {percent.to_fixed(2)}%"
        </span>
      </p>
    }
  </section>
}
