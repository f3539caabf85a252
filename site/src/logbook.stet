// The ship's log, with the latest move first.
import ./viewing

pub view Logbook() {
  <h2>"Ship's log"</h2>
  if viewing.shown.log.is_empty() {
    <p class="blank">
      "Nothing to report yet."
      if not viewing.is_open { " Close a ring, and the new place will be named here." }
    </p>
  } else {
    digits = "{viewing.shown.moves.size}".size
    <ol class="log" tabindex="0" aria-label="Ship's log" style.--digits={digits}>
      for entry in viewing.shown.log.reversed() {
        <li value={entry.move_number}>
          for i, item in entry.events key i {
            <p class.setback={item.is_setback()}>{item.report()}</p>
          }
        </li>
      }
    </ol>
  }
}
