// The dialog that lists the charts.
import icons { Icon }
import widgets/dialog
import widgets/toasts
import ./archive
import ./deck
import ./map_view { SmallMap }
import ./room { KeptChart, capacity }
import ./sailing { Heading }
import ./sharing
import ./viewing
import ./voyage

pub view ChartRoom(on.close) {
  live charts = archive.shelved.charts

  task look_round { archive.refresh() }

  <dialog.Dialog class="room" aria-label="Chart room" on.close={on.close()}>
    <header>
      <h2 tabindex="-1" autofocus>"Chart room"</h2>
      <small id="space">"{@charts.size} of {capacity}"</small>
      <button class="icon" aria-label="Close the chart room" on.click={on.close()}>
        <Icon name={icons.x}/>
      </button>
    </header>
    if @charts.is_empty() {
      <p class="empty">
        "There are no charts yet. Start a new voyage, and your last map is kept here."
      </p>
    }
    <ol tabindex="-1">
      for kept in @charts key kept.course { <Card kept={kept} on.leave={on.close()}/> }
    </ol>
  </dialog.Dialog>
}

view Card(kept: KeptChart, on.leave) {
  live deal = deck.name_of(kept.course.seed)
  live moves = "{kept.course.moves.size.with_noun("move", "moves")}"
  live summary = kept.summary

  fn set_out(heading: Heading) {
    if await sailing.set_out(heading) { await on.leave() }
  }

  fn delete() {
    is_sure = await dialog.confirm(
      "Delete this chart?",
      detail: "{@deal}, with {@moves} and {@summary.wonder.with_commas()} wonder, will be lost.",
      accept: "Delete it",
      decline: "Leave it",
      is_destructive: true,
    )
    if is_sure and not archive.remove(kept.course) {
      toasts.show("The chart couldn't be deleted, because this browser won't save.", kind: :error)
    }
  }

  <li class="kept">
    <SmallMap atlas={@summary.outline()}/>
    <div class="facts">
      <h3>{@deal}</h3>
      if kept.source is :shared { <span class="badge">"Shared"</span> }
      <p>"{@moves}, depth {@summary.depth}"</p>
      <p><b>"{@summary.wonder.with_commas()} wonder"</b></p>
      if @summary.wonder_at_finish is some(wonder) {
        <p>"{wonder.with_commas()} after move {voyage.length}"</p>
      }
    </div>
    <div class="choices">
      <button
        on.click={
          viewing.open(kept.course)
          on.leave()
        }
      >
        "View"
      </button>
      if kept.source is :own(_) {
        <button on.click={await set_out(:resumed(kept.course))}>"Resume"</button>
      }
      <button on.click={await set_out(:deal(kept.course.seed))}>"Sail this deal"</button>
      <button on.click={sharing.copy_link(kept.course)}>"Copy link"</button>
      <button on.click={await delete()}>"Delete"</button>
    </div>
  </li>
}
