// The buttons under the chime, which turn on its sound and ring its tubes.
import icons { Icon }
import ../garden
import ../rules/hanging { Hanging }
import ../rules/pitch { name_of }

pub view Player(chime: Hanging) {
  <div class="player">
    <div class="keys">
      for i, hung in chime.tubes {
        // double_press.stet lets both halves of a double press through, since each is a strike.
        <button
          class="plain"
          class.ringing={(garden.drawn.rods.get(i)?.glow else 0.0) > 0.75}
          aria-label="Ring {name_of(hung.tube.note)}"
          data-rings-every-press=""
          on.click={garden.tap(hung.number)}
        >
          {name_of(hung.tube.note)}
        </button>
      }
    </div>
    <button class="listen" class.is-on={garden.is_listening} on.click={garden.toggle_listening()}>
      if garden.is_listening {
        <Icon name={icons.volume_x}/>"Hush"
      } else {
        <Icon name={icons.wind}/>"Hear it in the breeze"
      }
    </button>
    <small>"To ring a tube, click it or press 1 to {chime.tubes.size}."</small>
  </div>
}
