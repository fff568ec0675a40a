import site
import widgets/tooltips { Tooltips }
import ./state
import ./views/street_file { StreetFile }
import ./views/controls { Controls }
import ./views/hearing { Hearing }
import ./views/papers { Papers }
import ./views/towns { Towns }
import ./views/trends { Trends }
import ./views/verdict { Verdict }

const config = site.Config { base: "./" }

view Page() {
  <div class="page">
    <header class="masthead">
      <h1>"Thirty Years of Potholes"</h1>
      <p>
        "Why seal a decent street while a bad one waits? Give two towns the same streets, winters "
        "and money, and see."
      </p>
    </header>
    <Controls/>
    <main>
      <div class="stage">
        <Towns/>
        <Trends/>
      </div>
      if state.session.is_at_end() { <Verdict/> } else { <Hearing/> }
      <Papers/>
    </main>
    if state.open_street is some(id) { <StreetFile id={id}/> }
    <Tooltips/>
  </div>
}
