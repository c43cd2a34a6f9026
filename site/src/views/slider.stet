// Every slider in the plan. The browser moves a slider as soon as a finger lands, before it knows
// whether that finger will scroll. So a finger's amount is held back until it lifts or goes
// sideways.

// A browser has begun to scroll by the time that a finger has gone this many pixels.
const least_drag = 16.0

// A finger whose amount is being held back. `held` is where the browser has put the knob for it, if
// it has moved the knob at all.
data Finger { motion: Motion, held: Int? }

// An undecided finger has come this far since it landed.
type Motion = undecided(right: F64, down: F64) | scrolling

// `label` names the slider, and is written above it unless there's a `caption`.
pub view Slider(
  label: Str,
  amount: Int,
  most: Int,
  reading: Str,
  on.slide: Int,
  caption: view() = view() { "{label}" },
  is_compact: Bool = false,
) {
  // It's none for a mouse, for the keys, and for a finger once it has gone sideways.
  var finger: Finger? = none
  live shown = @finger?.held else amount

  fn note(motion: Motion, held: Int?) { @finger = Finger { motion, held } }

  fn move_knob(chosen: Int) {
    if @finger is some(finger) { note(finger.motion, chosen) } else { on.slide(chosen) }
  }

  fn follow(dx: F64, dy: F64) {
    some(:undecided(x, y)) = @finger?.motion else return
    (right, down) = (x + dx, y + dy)
    if right.abs() > max(least_drag, down.abs()) {
      accept()
    } else {
      note(:undecided(right, down), @finger?.held)
    }
  }

  fn accept() {
    if @finger.take()?.held is some(chosen) { on.slide(chosen) }
  }

  <label class="slider" class.compact={is_compact}>
    <span>caption()</span>
    <b>{reading}</b>
    <input
      type="range"
      aria-label={label}
      min="0"
      max={most}
      value={@shown}
      on.input={move_knob(value)}
      on.touchstart={note(:undecided(0.0, 0.0), @finger?.held)}
      on.pointermove={follow(event.dx, event.dy)}
      on.pointerup={accept()}
      // The browser has taken the finger to scroll, but may go on moving the knob until it lifts.
      on.pointercancel={if @finger is not none { note(:scrolling, none) }}
      on.touchend={@finger = none}
      on.touchcancel={@finger = none}
    />
  </label>
}
