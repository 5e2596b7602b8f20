import browser
import icons { Icon }
import ../downloads { resurvey_csv }
import ../preview
import ../rules/best_fits { BestFit }
import ../survey
import ../words
import ./trial_list { TrialList, TrialRow }

const short_list = 10

pub view ResurveyList(fits: List<BestFit>) {
  <section class="resurvey" aria-label="Readings to resurvey">
    <header class="heading">
      <h2>"Readings to resurvey"</h2>
      if not fits.is_empty() {
        <p>
          "Pick one to see it drawn. A best fit isn't a measurement, so measure the reading again."
        </p>
        <button class="small" on.click={download(fits)}>
          <Icon name={icons.download}/>"Download the list"
        </button>
      }
    </header>
    if fits.is_empty() {
      <p class="empty">"No reading to resurvey was found, since no best fit closes the loop."</p>
    }
    <TrialList
      size={fits.size}
      short_size={short_list}
      more="Show all {fits.size} to resurvey"
      fewer="Show the first {short_list}"
    >
      view lines(shown) {
        for i, fit in fits[..shown] key (fit.index, fit.field) {
          <BestFitRow fit={fit} rank={i + 1}/>
        }
      }
    </TrialList>
  </section>
}

fn download(fits: [BestFit]) {
  Files.download(File([resurvey_csv(fits, survey.notebook.rows, survey.unit)], "resurvey.csv"))
}

view BestFitRow(fit: BestFit, rank: Int) {
  row = survey.notebook.rows.get(fit.index) else return
  trial = preview.of_best_fit(fit, survey.notebook.rows)

  <TrialRow trial={trial} rank={rank}>
    view label() {
      <span class="what">
        <strong>"{fit.field.label} of {words.leg_name(row)}"</strong>
        <small>
          "leg {fit.index + 1}"
          if row.cell(fit.field).is_marked {
            " "
            <span class="marked"><Icon name={icons.check}/>"marked as matching the notes"</span>
          }
        </small>
      </span>
      <span class="change">
        <span><small>"now "</small>{trial.was.trim()}</span>
        <span><small>"best fit "</small><strong>{fit.text}</strong></span>
      </span>
    }
  </TrialRow>
}
