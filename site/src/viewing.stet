// The chart that's being viewed in place of the voyage, if there is one.
import router
import widgets/toasts
import ./aim
import ./archive
import ./course { Course }
import ./game
import ./link
import ./replay { Replay }
import ./room { KeptChart }
import ./sharing
import ./voyage { Voyage }

var viewed: Replay? = none
pub var move_number: Size = 0
pub var is_from_link = false

pub live is_open = @viewed is not none
pub live last_move = @viewed?.length() else 0

// What the map, the figures, the tree and the log are of.
pub live shown: Voyage = @viewed?.after(@move_number) else game.current

// All of that voyage, whichever move is showing.
pub fn whole_course() -> Course {
  if @viewed is some(replayed) { Course(replayed.last) } else { Course(game.current) }
}

fn show(take replayed: Replay) {
  @viewed = replayed
  @move_number = @last_move
  aim.withdraw()
  report_damage.stop()
}

pub fn open(charted: Course) {
  claim never uses Storage.set

  close()
  show(Replay(charted))
}

// This takes any link out of the address, so that a reload shows the player's voyage.
pub fn close() {
  @viewed = none
  @is_from_link = false
  if not router.fragment().is_empty() { router.replace(Href.on_this_site(sharing.home()) else "/") }
}

task follow_links {
  restart on router.fragment()

  if router.fragment().is_empty() {
    if @is_from_link { close() }
  } else if link.follow(router.fragment()) is some(replayed) {
    show(replayed)
    @is_from_link = true
  } else {
    close()
    report_damage()
  }
}

// This stays until it's been read, or until there's a chart that it would seem to be about.
action report_damage() {
  restart if running

  _ = await toasts.show_with_button("That link is damaged.", "OK", kind: :error, duration: 0s)
}

pub fn keep() {
  claim never uses Storage.set except [archive.save]

  replayed = @viewed else return
  archive.keep(KeptChart(replayed.last, :shared)) catch refusal {
    toasts.show(refusal.reason, kind: :error)
    return
  }

  toasts.show("This map is kept in the chart room.", kind: :success)
}

pub fn go_to(number: Int) { @move_number = number.clamp(0, @last_move) }

pub fn step(by_moves: Int) { go_to(@move_number + by_moves) }
