// Says that something she saved couldn't be read. It's printed too, since she may saw from paper.
import ../bench

pub view Notices() {
  var is_shelf_notice_dismissed = false

  <div class="notices">
    if bench.has_design_notice {
      <Notice on.dismiss={bench.dismiss_design_notice()}>
        "Your saved design couldn't be read, so these are the sample's figures. "
        "Enter your own pipe and test piece before you saw."
      </Notice>
    }
    if bench.is_shelf_unreadable and not @is_shelf_notice_dismissed {
      <Notice on.dismiss={@is_shelf_notice_dismissed = true}>"The designs that you set aside couldn't be read."</Notice>
    }
  </div>
}

view Notice(children: view(), on.dismiss) {
  <div class="notice alert warning" role="alert">
    <p>children()</p>
    <button class="small screen-only" on.click={on.dismiss()}>"Dismiss"</button>
  </div>
}
