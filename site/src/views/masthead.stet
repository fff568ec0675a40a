// The page's title, and the buttons that act on the whole run.
import browser
import icons { Icon }
import widgets/toasts
import ../state

pub view Masthead() {
  <header class="masthead">
    <h1>"Thirty Years of Potholes"</h1>
    <p>"Why seal a decent street while a bad one waits? Give two towns the same money, and see."</p>
    <div class="tools">
      <button
        class="small"
        on.click={state.start_over(state.session.run.seed, "Started over, with the same winters.")}
      >
        <Icon name={icons.rotate_ccw}/>
        "Start over"
      </button>
      <button
        class="small"
        on.click={state.start_over(Random.below(1_000_000), "Started over, with new winters.")}
      >
        <Icon name={icons.dices}/>
        "New winters"
      </button>
      <button class="small" on.click={copy_link()}><Icon name={icons.link}/>"Copy link"</button>
    </div>
  </header>
}

action copy_link() {
  skip if running

  if await Clipboard.write("{window.origin}{Window.address()}") {
    toasts.show("Copied a link to this run.", kind: :success)
  } else {
    toasts.show("This browser wouldn't copy it. The link is in the address bar.", kind: :warning)
  }
}
