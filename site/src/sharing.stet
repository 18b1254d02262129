// A link carries a whole design, so that a friend hears and sees the same chime.
import browser
import codec
import crc
import json
import router
import widgets/toasts
import ./bench
import ./rules/design { Design }
import ./rules/saving
import ./shelf

pub action copy_link() {
  skip if running

  link = "{window.location.origin}{window.location.pathname}{query_for(bench.chosen)}"
  if await Clipboard.write(link) {
    toasts.show("A link to this chime is copied.", kind: :success)
  } else {
    toasts.show("This browser wouldn't copy the link.", kind: :error)
  }
}

// The design leaves the address once it's read, so that a reload doesn't undo later changes.
pub fn open_link() {
  code = router.query("chime") else return
  sent_sum = router.query("check")
  router.replace("?")
  shared = read_checked(code, sent_sum) else {
    toasts.show("That link is damaged, so its chime couldn't be opened.", kind: :error)
    return
  }

  own = copy bench.chosen
  was_unreadable = bench.is_design_unreadable
  if not bench.switch_to(shared) {
    toasts.show("That link wasn't opened, since there's no room to keep your design.", kind: :error)
  } else if was_unreadable {
    said = "This chime is from the link. Your saved design couldn't be read."
    toasts.show(said, kind: :warning, duration: 0s)
  } else if shelf.designs.has(own) {
    toasts.show("This chime is from the link. Yours is set aside.")
  }
}

fn query_for(shared: Design) -> Text {
  code = codec.base64_url(json.encode(shared))
  "?chime={code}&check={checksum(code)}"
}

fn checksum(code: Str) -> Text { "{crc.crc32(0, code)}" }

// A link isn't searched for damaged names, as a saved design is, since its checksum finds those.
// Older links have none, and still have to open as they did.
fn read_checked(code: Str, sent_sum: Text?) -> Design? {
  if sent_sum is some(sum) and sum != checksum(code) { return none }
  saving.decode_design(try (try codec.from_base64(code)).utf8())
}
