// Copies links to charts.
import browser
import router
import widgets/toasts
import ./course { Course }
import ./link

// The page's path and query, without any link's code.
pub fn home() -> Text { router.url.cut('#').0 }

pub fn link_to(charted: Course) -> Text? { "{window.origin}{home()}#{try link.encode(charted)}" }

pub action copy_link(charted: Course) {
  overlap if running

  address = link_to(charted) else {
    toasts.show(
      "There's no link for a map of more than {link.max_moves.with_commas()} moves.",
      kind: :warning,
    )
    return
  }

  if await Clipboard.write(address) {
    toasts.show("Link copied.", kind: :success)
  } else {
    toasts.show("This browser wouldn't copy it.", kind: :error)
  }
}
