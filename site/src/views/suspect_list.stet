import icons { Icon }
import widgets/toasts
import ../preview
import ../rules/diagnosis { Inquiry }
import ../rules/row { Correction }
import ../rules/suspects { Suspect }
import ../survey
import ../words
import ./trial_list { TrialList, TrialRow }

pub view SuspectList(inquiry: Inquiry) {
  // The list is lengthened, within reason, to take in those that close the loop.
  live short_list = inquiry.suspects.count(it => it.closes_the_loop()).clamp(4, 10)

  // The list takes the focus from a suspect that's marked, and so goes.
  <section class="suspects" aria-label="Suspects" tabindex="-1">
    <header class="heading">
      <h2>"Suspects"</h2>
      <p>"Pick one to see it drawn. Your readings don't change until you accept it."</p>
    </header>
    if inquiry.suspects.is_empty() {
      <p class="empty">
        "No reversed bearing, wrong sign or swap of digits"
        if survey.has_marks { " in an unmarked reading" }
        " makes this gap any smaller."
      </p>
    }
    <TrialList
      size={inquiry.suspects.size}
      short_size={@short_list}
      more="Show all {inquiry.suspects.size} that would help"
      fewer="Show fewer"
    >
      view lines(shown) {
        // A button stays with its suspect, since the list can be ranked again while it's held down.
        for i, suspect in inquiry.suspects[..shown] key suspect.correction {
          <SuspectRow suspect={suspect} rank={i + 1}/>
        }
      }
    </TrialList>
  </section>
}

view SuspectRow(suspect: Suspect, rank: Int) {
  correction = suspect.correction
  row = survey.notebook.rows.get(correction.index) else return
  reading = "{correction.field.name} of {words.leg_name(row)}"
  trial = preview.of_suspect(suspect)

  <TrialRow trial={trial} rank={rank}>
    view label() {
      <span class="what">
        <strong>{suspect.mistake.label}</strong><small>"in the {reading}"</small>
      </span>
      <span class="change">
        <del>{correction.was.trim()}</del>
        <Icon name={icons.arrow_right}/>
        <ins>{correction.text}</ins>
      </span>
    }
    <button
      aria-label="Matches notes: {correction.was.trim()} and not {correction.text} as the {reading}"
      on.click={mark(correction, reading, event)}
    >
      "Matches notes"
    </button>
    <button
      class.primary={preview.trial?.id == trial.id and suspect.closes_the_loop()}
      aria-label="Accept {correction.text} as the {reading}"
      on.click={accept(suspect, reading, event)}
    >
      "Accept"
    </button>
  </TrialRow>
}

fn accept(suspect: Suspect, reading: Str, click: PointerEvent) {
  // The second half of a double click would land on whichever suspect has taken this one's place.
  if click.click_count > 1 or not survey.accept(suspect.correction) { return }
  toasts.show("The {reading} is now {suspect.correction.text}.")
  Window.focus("verdict")
}

fn mark(correction: Correction, reading: Str, click: PointerEvent) {
  // As with Accept, another suspect takes this one's place.
  if click.click_count > 1 or not survey.mark(correction.index, [correction.field], true) { return }
  toasts.show("The {reading} is marked as matching the notes.")
}
