// The residents who have come to this hearing, and the buttons that grant their requests.
import ../map/atlas { blocks }
import ../residents
import ../rules/requests { Prospect, Request, prospect_of }
import ../state
import ../words

pub view Petitions() {
  <section aria-label="Residents' requests">
    if state.requests.is_empty() {
      <p class="nobody">"Nobody has come to complain this year."</p>
    }
    <ol>
      for i, request in state.requests key request.street {
        <Petition number={i + 1} request={request}/>
      }
    </ol>
  </section>
}

view Petition(number: Int, request: Request) {
  live name = blocks[request.street].name
  live is_granted = state.session.decision().granted.has(request.street)
  live prospect = prospect_of(request.street, state.session.town(:upkeep), state.session.decision())

  <li class="petition" class.granted={@is_granted}>
    <span class="pin" aria-hidden="true">{number}</span>
    <p class="who">
      <button class="link" on.click={state.show_street(request.street)}>{@name}</button>
      " · {residents.name_of(request.street)}"
    </p>
    <q>{residents.speech(request)}</q>
    <p class="prospect">{describe(request, @prospect, @is_granted)}</p>
    if @is_granted or @prospect is :affordable(_, _) {
      label = if @is_granted { "Withdraw" } else { "Grant" }
      <button
        class="small"
        aria-label="{label} {@name}"
        on.click={state.set_granted(request.street, not @is_granted)}
      >
        {label}
      </button>
    }
  </li>
}

fn describe(request: Request, prospect: Prospect, is_granted: Bool) -> Text {
  match prospect {
    :nothing_suits => {
      inspection = state.session.town(:upkeep).streets[request.street].inspection
      "Inspected at {words.finding(inspection)}. {words.why_no_work(inspection)}"
    }
    :planned(job) => "{words.price(job)} It's already in the plan."
    :too_dear(job, shortfall) => {
      outcome = if is_granted { ", so the grant won't be paid" } else { "" }
      "{words.price(job)} The town is {words.dollars(shortfall)} short{outcome}."
    }
    :affordable(job, :work(displaced)) => {
      verb = if is_granted { "Granted. It pushes" } else { "It would push" }
      "{words.price(job)} {verb} out {words.work(displaced)}."
    }
    :affordable(job, :savings(next, saved_without, saved_with)) => {
      (spends, saves) = if is_granted {
        ("Granted. It spends money that was", "saves")
      } else {
        ("It would spend money that's", "would save")
      }

      "{words.price(job)} {spends} being saved for {blocks[next.street].name}. This year the town "
        + "{saves} {words.dollars(saved_with)} instead of {words.dollars(saved_without)}."
    }
  }
}
