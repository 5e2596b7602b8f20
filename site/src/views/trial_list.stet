// A ranked list, each of whose lines can be picked to see it drawn.
import ../preview { Trial }
import ../survey
import ../words

// Of its `size` lines, it shows the first `short_size` until the rest are asked for. `lines` draws
// as many as it's told to, and `more` and `fewer` are what the button says.
pub view TrialList(size: Int, short_size: Int, more: Str, fewer: Str, lines: view(Int)) {
  var shows_all = false

  <ol>
    lines(if @shows_all { size } else { min(short_size, size) })
  </ol>
  if size > short_size {
    <button class="ghost small" on.click={@shows_all = not @shows_all}>
      {if @shows_all { fewer } else { more }}
    </button>
  }
}

// `label` has a `.what` and a `.change`, and the children are the line's other buttons.
pub view TrialRow(trial: Trial, rank: Int, label: view(), children: view() = view() {}) {
  is_previewed = preview.trial?.id == trial.id
  closes = trial.remaining.is_ordinary()

  <li class.is-previewed={is_previewed} class.closes={closes}>
    <button class="plain pick" aria-pressed={is_previewed} on.click={show(trial)}>
      <span class="rank">"{rank}"</span>
      label()
      <span class="remaining">
        <strong>"{words.distance(trial.remaining.distance, survey.unit)} left"</strong>
        <small>
          if closes { "closes the loop" } else { "still too wide" }
        </small>
      </span>
    </button>
    children()
  </li>
}

// The drawings may have been scrolled out of sight. A slope shows best from the side.
fn show(trial: Trial) {
  preview.pick(trial.id)
  Window.scroll_into_view(if trial.field == :slope { "side" } else { "plan" })
}
