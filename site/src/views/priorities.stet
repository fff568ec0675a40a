// The hearing's three choices about Sealbury's work.
import ../rules/choices { Choices, Promise }
import ../state

pub view Priorities() {
  live choices = state.session.decision().choices

  <div class="priorities">
    <label>
      "Count traffic"
      <input
        type="checkbox"
        role="switch"
        checked={@choices.counts_traffic}
        on.change={state.set_choices(Choices { ..@choices, counts_traffic: checked })}
      />
    </label>
    <label>
      "Seal with what's left"
      <input
        type="checkbox"
        role="switch"
        checked={@choices.seals_with_whats_left}
        on.change={state.set_choices(Choices { ..@choices, seals_with_whats_left: checked })}
      />
    </label>
    <div class="promise">
      <span aria-hidden="true">"Longest wait, in\u{a0}years"</span>
      // These are buttons, since in a select the N key would pick "No promise", and not run a year.
      <div class="segmented" role="group" aria-label="Longest wait">
        <PromiseButton promise={none}/>
        for promise in Promise.all { <PromiseButton promise={promise}/> }
      </div>
    </div>
  </div>
}

view PromiseButton(promise: Promise?) {
  live choices = state.session.decision().choices

  <button
    aria-label={if promise is some(it) { "{it.years} years" } else { "No promise" }}
    aria-pressed={@choices.promise == promise}
    on.click={state.set_choices(Choices { ..@choices, promise })}
  >
    if promise is some(it) { {it.years} } else { "No promise" }
  </button>
}
