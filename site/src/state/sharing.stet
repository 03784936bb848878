// The take that's in the page's address, and the links that put one there.
import browser
import router
import widgets/toasts
import ./shelf { Outcome }
import ../rules/link
import ../rules/take { Take }

live fragment = router.fragment()
pub live sent = link.read(@fragment)
pub live is_damaged = not @fragment.is_empty() and @sent is none

// What came of pressing Keep.
pub var outcome: Outcome? = none

// A link that the browser wouldn't copy.
pub var uncopied: Text? = none

pub action keep(item: Take) {
  skip if running

  await until not shelf.is_loading
  @outcome = shelf.keep(item)
}

// A link can be pasted into a tab that's already open, and scrolled down to the shelf.
task show_each_link {
  restart on @fragment

  @outcome = none
  if @fragment.is_empty() { return }
  await next_draw()
  Window.scroll_into_view("sent")
}

pub action copy_link(item: Take) {
  restart if running

  (here, _) = router.url.cut('#')
  address = "{window.origin}{here}#{link.write(item)}"
  if await Clipboard.write(address) {
    toasts.show("The link is copied.")
  } else {
    @uncopied = address
  }
}

pub fn hide_link() { @uncopied = none }
