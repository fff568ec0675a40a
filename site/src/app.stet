// The whole page. state.stet has what it knows, and rules/ has the simulation.
import site
import widgets/toasts { ToastList }
import widgets/tooltips { Tooltips }
import ./keys { KeyHints }
import ./rules/run { Run }
import ./state
import ./views/controls { Controls }
import ./views/hearing { Hearing }
import ./views/masthead { Masthead }
import ./views/papers { Papers }
import ./views/street_file { StreetFile }
import ./views/towns { Towns }
import ./views/trends { Trends }
import ./views/verdict { Verdict }

const config = site.Config { base: "./" }

// No handler, key or task replaces played years without offering an Undo.
claim never uses Run.rewind_to except [state.move_offering_undo]

view Page() {
  <div on.keydown={keys.press(event)}>
    <Masthead/>
    <Controls/>
    <main>
      <Towns/>
      if state.session.is_at_end() { <Verdict/> } else { <Hearing/> }
      <Trends/>
      <Papers/>
    </main>
    <KeyHints/>
    if state.open_street is some(id) { <StreetFile id={id}/> }
    // A tip is only read when it appears, so the one that shows goes when the maps change.
    <Tooltips key={(state.written_run, state.session.shown, state.lens)}/>
    <ToastList/>
  </div>
}
