// Chimes from One Pipe: grow a set of wind chimes, hear it, and get a plan to cut and hang it.
import icons { Icon }
import widgets/dialog
import widgets/shortcuts
import widgets/toasts
import ./bench
import ./double_press
import ./garden
import ./rules/music { most_tubes }
import ./sharing
import ./speaker { Speaker, WebAudio }
import ./views/at_the_saw { AtTheSaw }
import ./views/controls { Controls }
import ./views/cutting_plan { CuttingPlan }
import ./views/hanging_plan { HangingPlan }
import ./views/notices { Notices }
import ./views/pipe_form { PipeForm }
import ./views/scene { Scene }
import ./views/shelf { Shelf }

with Speaker = WebAudio {}

// Apart from the test piece, whatever rings goes through `sound`, which plays a tube's own pitch.
claim never uses Speaker.ring except [garden.sound, garden.tap_test_piece]

const tube_keys = List.filled_by(most_tubes, i => shortcuts.Command {
  id: i + 1,
  label: "Ring tube {i + 1}",
  keys: "{i + 1}",
})

task open_shared_chime { sharing.open_link() }
task mind_double_presses { double_press.drop_second_halves() }

view Page() {
  var listener = shortcuts.Listener()

  fn ring_by_key(event: KeyEvent) {
    number = @listener.press(event, tube_keys) else return
    if not event.repeat { garden.tap(number) }
  }

  <main
    class="metal-{bench.chosen.metal.name}"
    on.keydown={ring_by_key(event)}
    on.pointerup={double_press.note_release(event)}
  >
    <Notices/>
    <Scene/>
    <div class="workshop">
      <Header/>
      <Shelf/>
      <Controls/>
      <PipeForm/>
      if bench.work is some(work) and bench.chime is some(chime) {
        <CuttingPlan work={work} chime={chime}/>
        <AtTheSaw work={work}/>
        <HangingPlan chime={chime}/>
      }
    </div>
    <toasts.ToastList/>
    <dialog.ConfirmDialog/>
  </main>
}

view Header() {
  <header>
    <hgroup>
      <h1>"Chimes from One Pipe"</h1>
      <p class="screen-only">"Turn the dials and hear your wind chime before you saw it."</p>
      <Recipe/>
    </hgroup>
    <div class="row screen-only">
      <button class="ghost small" on.click={sharing.copy_link()}>
        <Icon name={icons.link}/>"Copy a link"
      </button>
      <button class="ghost small" disabled={bench.chime is none} on.click={Window.print()}>
        <Icon name={icons.printer}/>"Print"
      </button>
    </div>
  </header>
}

// On paper, this stands in for the dials and the form.
view Recipe() {
  chosen = bench.chosen

  <p class="print-only">
    "{chosen.mood.label}, {chosen.scale.label}. {chosen.metal.label} pipe, {chosen.diameter} mm "
    "across, of which {chosen.test_length} mm rings at {chosen.test_hertz} Hz. "
    "Each cut loses {chosen.kerf} mm."
    if chosen.allowance > 0 {
      " Each tube is cut long by {chosen.allowance} mm, to be trimmed."
    }
  </p>
}
