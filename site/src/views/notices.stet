// Says that something she saved couldn't be read. It's printed too, since she may saw from paper.
import ../bench
import ../rules/saving

pub view Notices() {
  var dismissed_shelf: Text? = none

  <div class="notices">
    if bench.has_design_notice {
      <Notice on.dismiss={bench.dismiss_design_notice()}>
        "Your saved design couldn't be read, so these are the sample's figures. "
        "Enter your own pipe and test piece before you saw."
      </Notice>
    }
    if bench.damaged_shelf is some(damaged) and @dismissed_shelf != damaged {
      <Notice on.dismiss={@dismissed_shelf = damaged}>
        if saving.read_shelf(damaged) is none { "The" } else { "Some of the" }
        " designs that you set aside couldn't be read."
      </Notice>
    }
  </div>
}

view Notice(children: view(), on.dismiss) {
  <div class="notice alert warning" role="alert">
    <p>children()</p>
    <button class="small screen-only" on.click={on.dismiss()}>"Dismiss"</button>
  </div>
}
