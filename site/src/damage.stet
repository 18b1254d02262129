// Which damaged saves she has still to be told of. views/notices.stet does the telling.
import ./bench
import ./shelf

pub type Damaged = design | shelf(shelf.Damage)

pub live design_notice = notice(if bench.is_design_unreadable { :design } else { none })
pub live shelf_notice = notice(shelf.damage.map(found => Damaged.shelf(found)))

// Shows what's been found until she dismisses it. Other damage brings the notice back, and so does
// the same again, once it has gone.
pub helper notice(found: Damaged?) {
  var dismissed: Damaged? = none
  pub live shown: Damaged? = if found == @dismissed { none } else { found }

  pub fn dismiss() { @dismissed = found }

  task forget_dismissal {
    run while found is none

    @dismissed = none
  }
}
