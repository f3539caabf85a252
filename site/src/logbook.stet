// The ship's log, with the latest move first.
import ./game

pub view Logbook() {
  <h2>"Ship's log"</h2>
  if game.current.log.is_empty() {
    <p class="blank">
      "Nothing to report yet. Close a ring, and the new place will be named here."
    </p>
  } else {
    <ol class="log" tabindex="0" aria-label="Ship's log">
      for entry in game.current.log.reversed() {
        <li value={entry.move_number}>
          for i, item in entry.events key i {
            <p class.setback={item.is_setback()}>{item.report()}</p>
          }
        </li>
      }
    </ol>
  }
}
