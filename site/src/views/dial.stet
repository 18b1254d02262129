// A knob that turns to face the pointer. Behind it is the browser's own slider, which gives it the
// arrow keys and a voice in a screen reader.
import ../double_press
import ../rules/vector { Vector }

// The knob turns this many degrees to either side of straight up.
const reach = 135.0

pub view Dial(
  id: HtmlName,
  label: Str,
  setting: Int,
  first: Int = 0,
  last: Int,
  reading: Str,
  detail: Str,
  on.turn: Int,
  is_locked: Bool = false,
) {
  var holder: Int? = none
  var is_turning = false

  fn grab(event: PointerEvent) {
    if event.button != 0 or is_locked { return }
    kind = double_press.grab_dial(event)
    if kind == :stray { return }
    (@holder, @is_turning) = (event.id, false)
    if kind == :fresh { follow(event) }
  }

  fn follow(event: PointerEvent) {
    if @holder != event.id { return }
    step = first + (step_toward(event, last - first) else return)

    // Like a real knob, it stops at each end and doesn't go on around to the other.
    is_at_stop = @is_turning and (setting == first or setting == last)
    if is_at_stop and 2 * (step - setting).abs() > last - first { return }
    @is_turning = true
    if step != setting { on.turn(step) }
  }

  <div class="dial" class.locked={is_locked} id="{id}-dial">
    <label for={id}>{label}</label>
    <input
      id={id}
      class="sr-only"
      type="range"
      min={first}
      max={last}
      aria-valuetext="{reading}, {detail}"
      value={setting}
      disabled={is_locked}
      on.input={on.turn(value)}
    />
    // A click gives the slider the focus, and double_press.stet keeps a second half from taking it.
    <svg
      viewBox="-50 -50 100 100"
      role="presentation"
      data-focuses-field=""
      on.pointerdown={grab(event)}
      on.pointermove={follow(event)}
      on.pointerup={@holder = none}
      on.pointercancel={@holder = none}
      on.click={Window.focus(id)}
    >
      <Face step={setting - first} steps={last - first}/>
    </svg>
    <strong>{reading}</strong>
    <small>{detail}</small>
  </div>
}

view Face(step: Int, steps: Int) {
  for tick in 0..=steps {
    <line
      class="tick"
      class.lit={tick <= step}
      y1="-42"
      y2="-47"
      transform="rotate({degrees_of(tick, steps)})"
    />
  }
  <circle class="rim" r="35"/>
  <g class="knob" style.rotate="{degrees_of(step, steps)}deg">
    <circle class="knurl" r="33" pathLength="80"/>
    <circle class="cap" r="28"/>
    <line class="needle" y1="-11" y2="-24"/>
  </g>
}

fn degrees_of(step: Int, steps: Int) -> F64 { reach * (2.0 * F64(step) / F64(steps) - 1.0) }

// This is none near the knob's middle, where a small move would swing it wildly.
fn step_toward(event: PointerEvent, steps: Int) -> Int? {
  from_middle = Vector { x: event.x - event.width / 2.0, y: event.y - event.height / 2.0 }
  if from_middle.length() <= event.width / 10.0 { return none }
  degrees = from_middle.x.atan2(-from_middle.y).to_degrees()
  ((degrees / reach + 1.0) / 2.0 * F64(steps)).round().to_int_clamped(0, steps)
}
