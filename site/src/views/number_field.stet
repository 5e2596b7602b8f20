// A field whose number counts only once it's entered, by Enter or by leaving the field.
import ../words

// The caller decides whether to take an entry. Either way, the field then shows `thousandths`.
pub view NumberField(thousandths: Int, unit: Str, on.entry: Text, ...input) {
  shown = words.plain_number(thousandths)

  <span class="input">
    // Until it's entered, what's typed here isn't a step, so Undo's keys would take back something
    // else.
    <input
      value={shown}
      on.keydown={if value != shown { event.stop_propagation() }}
      on.change={on.entry(value)}
      ...
    />
    <span>{unit}</span>
  </span>
}

// Says why an entry wasn't taken. `rule` is the start of that sentence.
pub view Refusal(rule: Str) {
  <p class="hint danger" role="alert">"{rule}, so it wasn't changed."</p>
}
