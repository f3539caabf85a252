import icons { Icon }
import notices { Notices }
import router
import widgets/dialog
import widgets/shortcuts { Command }
import widgets/tooltips
import ./aim
import ./archive
import ./board { Board }
import ./calendar
import ./chart_room { ChartRoom }
import ./daily
import ./double_clicks
import ./ending { Ending }
import ./family { FamilyTree }
import ./game
import ./guide { FieldGuide }
import ./hand { Hand }
import ./harbor { Harbor }
import ./help { Help }
import ./logbook { Logbook }
import ./map_view { MapView }
import ./messages { Messages }
import ./sailing
import ./saving
import ./status { Deal, Figures, Lookout }
import ./viewer { Banner, Census, Exits, Stepper }
import ./viewing
import ./voyage { Slot }

// These claims cover every handler and task on the page. Most of them guard sailing.stet.

// A chart leaves the room only if the player agrees to lose it, or it's been saved as the voyage.
claim before archive.remove(gone) {
  dialog.confirm returned true
    or game.resume(charted: gone) returned true
    or game.resume_if_saved(charted: gone) returned true
}

// A voyage is replaced only by way of the question that guards it, or by another tab's save.
claim before sailing.attempt(_, consent) { consent is :withheld or dialog.confirm returned true }
claim before game.start(_) { sailing.keep_voyage returned _ }
claim never uses game.start except [sailing.set_out, sailing.start_unasked]
claim never uses game.resume except [sailing.set_out, sailing.start_unasked]
claim never uses game.resume_if_saved except [sailing.set_out, sailing.start_unasked]
claim never uses game.take_up except [saving.load]
claim never uses saving.sync except [game.sync]

// Unless the player asks, only today's deal starts, only if the voyage gives way on that day, and
// never at the cost of the voyage.
claim before sailing.start_unasked(seed) {
  calendar.today returned seed and daily.gives_way(today: seed) returned true
}

claim before sailing.start(_, consent) { consent is :withheld or dialog.confirm returned true }

type Action = choose(Slot) | turn | flip | undo | redo | back | forward | first | last

const commands: List<Command<Action>> = [
  Command { id: :choose(0), label: "Hold the first cluster", keys: "1" },
  Command { id: :choose(1), label: "Hold the second", keys: "2" },
  Command { id: :choose(2), label: "Hold the third", keys: "3" },
  Command { id: :turn, label: "Turn it", keys: "r" },
  Command { id: :flip, label: "Flip it", keys: "f" },
  Command { id: :undo, label: "Undo", keys: "mod+z" },
  Command { id: :redo, label: "Redo", keys: "mod+shift+z" },
]

live viewing_commands: List<Command<Action>> = [
  Command { id: :back, label: "Previous move", keys: "left" },
  Command { id: :forward, label: "Next move", keys: "right" },
  Command { id: :first, label: "To the start", keys: "home" },
  Command { id: :last, label: "To the last move", keys: "end" },
]

fn perform(wanted: Action) {
  match wanted {
    :choose(slot) => {
      aim.choose(slot)
      Window.focus("board")
    }
    :turn => aim.turn()
    :flip => aim.flip()
    :undo => game.undo_move()
    :redo => game.redo_move()
    :back => viewing.step(-1)
    :forward => viewing.step(1)
    :first => viewing.go_to(0)
    :last => viewing.go_to(viewing.last_move)
  }
}

// The dialogs that the top buttons open. The result shows only while none of them is open.
type TopDialog = help | harbor | chart_room

view Page() {
  var listener = shortcuts.Listener()
  var open_dialog: TopDialog? = none
  live offered = if viewing.is_open { @viewing_commands } else { commands }

  // A link may be opened in this same tab, and nothing should cover its chart.
  task uncover {
    restart on router.fragment()

    @open_dialog = none
  }

  <main
    class="light"
    on.mount={double_clicks.listen()}
    on.keydown={if @listener.press(event, @offered) is some(id) { perform(id) }}
  >
    <header class="masthead">
      <h1>"Islands " <em>"Within"</em> " Lakes"</h1>
      <nav>
        <button aria-label="How to play" on.click={@open_dialog = :help}>
          <Icon name={icons.circle_question_mark}/><span>"How to play"</span>
        </button>
        <button aria-label="Chart room" on.click={@open_dialog = :chart_room}>
          <Icon name={icons.map}/><span>"Chart room"</span>
        </button>
        <button aria-label="New voyage" on.click={@open_dialog = :harbor}>
          <Icon name={icons.sailboat}/><span>"New voyage"</span>
        </button>
      </nav>
    </header>
    if viewing.is_open {
      <section class="helm panel" aria-label="The chart">
        <Banner/>
        <Figures/>
        <Stepper/>
        <Exits/>
      </section>
    } else {
      <section class="helm panel" aria-label="Your turn">
        <Figures/>
        <Hand/>
      </section>
    }
    <section class="waters">
      if viewing.is_open { <MapView/> } else { <Board/> }
      <div class="foot">
        <Lookout/>
        // Left to themselves, notices such as that of a failed save would cover Place or the hand.
        <Notices status class="notices"/>
      </div>
    </section>
    <div class="records">
      <Deal/>
      <section class="panel"><FamilyTree key={(viewing.is_open, viewing.shown.seed)}/></section>
      <section class="logbook panel"><Logbook/></section>
    </div>
    <section class="guide panel">
      if viewing.is_open { <Census/> } else { <FieldGuide/> }
    </section>
    match @open_dialog {
      some(:help) => <Help on.close={@open_dialog = none}>
        <shortcuts.Sheet commands={commands}/>
      </Help>
      some(:harbor) => <Harbor on.close={@open_dialog = none}/>
      some(:chart_room) => <ChartRoom on.close={@open_dialog = none}/>
      none => if game.shows_result and not viewing.is_open {
        <Ending on.close={game.dismiss_result()} on.restart={@open_dialog = :harbor}/>
      }
    }
    <dialog.ConfirmDialog/>
    <Messages/>
    <tooltips.Tooltips/>
  </main>
}
