// The bar that runs the years: play, step, and a timeline of the winters so far.
import icons { Icon }
import ../rules/conditions { Winter }
import ../rules/run { last_year }
import ../state
import ../words
import ./slider { Slider }

pub view Controls() {
  live shown = state.session.shown

  <div class="controls">
    <div class="buttons">
      <button class="play" disabled={state.session.is_held()} on.click={state.toggle_playing()}>
        <Icon name={if state.is_playing { icons.pause } else { icons.play }}/>
        {play_label()}
      </button>
      <button
        aria-label="Next year"
        disabled={not state.session.can_step()}
        on.click={state.pause_and_move(@shown + 1)}
      >
        <Icon name={icons.step_forward}/>
        <span class="wide-only">"Next year"</span>
      </button>
      <button aria-label="Fast" aria-pressed={state.is_fast} on.click={state.toggle_speed()}>
        <Icon name={icons.fast_forward}/>
        <span class="wide-only">"Fast"</span>
      </button>
    </div>
    <p class="clock">"Year " <strong>{@shown}</strong> " of {last_year}"</p>
    <div class="years">
      <Timeline/>
      <p class="news" aria-live={if state.is_playing { "off" } else { "polite" }}>
        if state.session.is_held() {
          <strong>
            "You changed year {@shown + 1} earlier. To go on, adopt its plan at the hearing, "
            "or keep the year as it was played."
          </strong>
        } else if state.session.latest_year() is some(year) {
          {words.news(year.given().conditions)}
        } else {
          "The towns start out alike. Run the years, pause to step in, "
          "and click any street for its story."
        }
      </p>
    </div>
  </div>
}

fn play_label() -> Str {
  if state.is_playing { return "Pause" }
  if state.session.is_at_end() { "Replay" } else { "Run" }
}

// The slider is see-through, and lies over a cell for each year.
view Timeline() {
  <div class="timeline">
    <ol aria-hidden="true">
      for number in 0..=last_year {
        winter: Winter? = state.session.run.years.get(number - 1)?.given().conditions.winter
        <li
          class="winter-{winter?.name else "unknown"}"
          class.passed={number < state.session.shown}
          class.current={number == state.session.shown}
        >
          if winter is some(:hard | :brutal) {
            <Icon name={icons.snowflake}/>
          } else if number % 5 == 0 {
            {number}
          }
        </li>
      }
    </ol>
    <Slider
      id="year"
      aria-label="Year"
      current={state.session.shown}
      most={last_year}
      on.touch={state.pause()}
      on.choose={state.pause_and_move(value)}
    />
  </div>
}
