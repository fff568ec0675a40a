// The papers that go with a hearing, in tabs below the towns.
import widgets/tabs
import ../state
import ./books { Books }
import ./explainer { Explainer }
import ./final_scores { FinalScores }
import ./line_up { LineUp }

table Paper | label: Str {
  why       | "Why seal?"
  line_up   | "Who's next"
  books     | "The books"
}

pub view Papers() {
  var paper = Paper.why

  <section class="panel papers">
    <tabs.Tabs
      id="papers"
      aria-label="Papers"
      items={Paper.all}
      selected={@paper}
      on.select={@paper = value}
    >
      view label(tab) { {tab.label} }
    </tabs.Tabs>
    <tabs.Panel id="papers" class="stack">
      match @paper {
        :why => <Explainer/>
        :line_up if state.session.is_at_end() => <FinalScores/>
        :line_up => <LineUp/>
        :books => <Books/>
      }
    </tabs.Panel>
  </section>
}
