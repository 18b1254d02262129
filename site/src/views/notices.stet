// Says that something she saved couldn't be read. It's printed too, since she may saw from paper.
import ../bench

pub view Notices() {
  <div class="notices">
    if bench.is_design_unreadable {
      <Notice>
        "Your saved design couldn't be read, so these are the sample's figures. "
        "Enter your own pipe and test piece before you saw."
      </Notice>
    }
    if bench.is_shelf_unreadable {
      <Notice>"The designs that you set aside couldn't be read."</Notice>
    }
  </div>
}

view Notice(children: view()) {
  var is_dismissed = false

  if not @is_dismissed {
    <div class="notice alert warning" role="alert">
      <p>children()</p>
      <button class="small screen-only" on.click={@is_dismissed = true}>"Dismiss"</button>
    </div>
  }
}
