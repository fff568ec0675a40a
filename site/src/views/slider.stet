// A slider that a swipe can scroll past. The browser's own takes a value as soon as a finger lands
// on it, so here it only has the keys, and a cover over it has the pointer.

// A tap may wobble this far.
const tap_pixels = 8.0

// A finger that has gone this far up or down is scrolling.
const scroll_pixels = 10.0

// Up to 15 pixels, the browser may still take a finger for scrolling, so a drag waits for more.
const drag_pixels = 16.0

// A finger is `unsure` until it has shown which way it's going.
type Grip = loose | unsure(landing: PointerEvent) | dragging(pointer: Int)

// Without a `thumb_width`, the track has an equal cell for each value, and the thumb fills one.
// `on.touch` comes as a finger or a mouse lands, even if no value is then chosen.
pub view Slider(
  id: HtmlName,
  current: Int,
  most: Int,
  step: Int = 1,
  thumb_width: F64? = none,
  on.touch,
  on.choose: Int,
  ...input,
) {
  var grip = Grip.loose

  fn thumb_of(track: PointerEvent) -> F64 { thumb_width else track.width / F64(most / step + 1) }

  fn follow(pointer: PointerEvent) {
    thumb = thumb_of(pointer)
    share = (pointer.x - thumb / 2.0) / (pointer.width - thumb)
    chosen = (share * F64(most / step)).round().to_int_clamped(0, most / step) * step
    if chosen != current { on.choose(chosen) }
  }

  // A press on the thumb only takes hold of it.
  fn press(pointer: PointerEvent) {
    thumb = thumb_of(pointer)
    left = (pointer.width - thumb) * F64(current) / F64(most)
    if not (left <= pointer.x < left + thumb) { follow(pointer) }
  }

  fn land(pointer: PointerEvent) {
    if pointer.button != 0 { return }
    on.touch()
    if pointer.touch or pointer.pen {
      @grip = :unsure(pointer)
    } else {
      @grip = :dragging(pointer.id)
      press(pointer)
    }
  }

  fn move(pointer: PointerEvent) {
    if @grip is :unsure(landing) and landing.id == pointer.id {
      (across, down) = travel(landing, pointer)
      if down > scroll_pixels and down >= across {
        @grip = :loose
      } else if across > drag_pixels {
        @grip = :dragging(pointer.id)
      }
    }

    if @grip == :dragging(pointer.id) { follow(pointer) }
  }

  // A short drag only counts once it's over.
  fn lift(pointer: PointerEvent) {
    if @grip is :unsure(landing) {
      (across, down) = travel(landing, pointer)
      if across <= max(down, tap_pixels) { return }
      follow(pointer)
    }

    @grip = :loose
  }

  // A tap waits for its click, since a touch that only stops the page from coasting has none.
  fn click(pointer: PointerEvent) {
    if @grip is :unsure(_) { press(pointer) }
    @grip = :loose
  }

  <div class="slider">
    <input
      id={id}
      type="range"
      min="0"
      max={most}
      step={step}
      value={current}
      on.input={on.choose(value)}
      ...
    />
    // A click on a label gives the slider the keys, without the ring that a keyboard's focus gets.
    <label
      class="cover"
      for={id}
      role="presentation"
      on.pointerdown={land(event)}
      on.pointermove={move(event)}
      on.pointerup={lift(event)}
      // A mouse's button may be let go where the page doesn't hear of it, as over a menu.
      on.lostpointercapture={if @grip is :dragging(_) { @grip = :loose }}
      on.pointercancel={@grip = :loose}
      on.click={click(event)}
      on.mousedown.prevent={}
    ></label>
  </div>
}

// How far a finger has gone, sideways and up or down.
fn travel(from: PointerEvent, to: PointerEvent) -> (F64, F64) {
  ((to.client_x - from.client_x).abs(), (to.client_y - from.client_y).abs())
}
