// Says that something she saved couldn't be read. It's printed too, since she may saw from paper.
import ../damage { Damaged }

pub view Notices() {
  <div class="notices">
    <Notice notice={damage.design_notice}/>
    <Notice notice={damage.shelf_notice}/>
  </div>
}

view Notice(notice: damage.notice) {
  damaged = notice.shown else return

  <div class="notice alert warning" role="alert">
    <p>{in_words(damaged)}</p>
    <button class="small screen-only" on.click={notice.dismiss()}>"Dismiss"</button>
  </div>
}

fn in_words(damaged: Damaged) -> Text {
  match damaged {
    :design => "Your saved design couldn't be read, so these are the sample's figures. "
      + "Enter your own pipe and test piece before you saw."
    :shelf(found) => match found.loss {
      :all_lost => "The designs that you set aside couldn't be read."
      :some_lost => "Some of the designs that you set aside couldn't be read."
    }
  }
}
