// The part of a slider that moves. The browser moves it as soon as a finger lands, before it knows
// whether that finger will scroll. So a finger's amount is held back until it lifts or goes
// sideways.

// A browser has begun to scroll by the time that a finger has gone this many pixels.
const least_drag = 16.0

// An undecided finger has come this far since it landed.
type Finger = undecided(right: F64, down: F64) | scrolling

pub view Track(label: Str, amount: Int, most: Int, on.slide: Int) {
  var finger: Finger? = none
  var held: Int? = none
  live shown = @held else amount

  fn accept() {
    @finger = none
    if @held.take() is some(chosen) { on.slide(chosen) }
  }

  fn follow(dx: F64, dy: F64) {
    some(:undecided(x, y)) = @finger else return
    (right, down) = (x + dx, y + dy)
    if right.abs() > max(least_drag, down.abs()) {
      accept()
    } else {
      @finger = :undecided(right, down)
    }
  }

  fn forget() { (@finger, @held) = (none, none) }

  <input
    type="range"
    aria-label={label}
    min="0"
    max={most}
    value={@shown}
    on.input={if @finger is none { on.slide(value) } else { @held = value }}
    on.touchstart={@finger = :undecided(0.0, 0.0)}
    on.pointermove={follow(event.dx, event.dy)}
    on.pointerup={accept()}
    // The browser has taken the finger to scroll, but may go on moving the knob until it lifts.
    on.pointercancel={if @finger is not none { (@finger, @held) = (:scrolling, none) }}
    on.touchend={forget()}
    on.touchcancel={forget()}
  />
}
