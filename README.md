# Islands Within Lakes

This is a game for people who love to find an island in a lake on an island. You lay clusters of
land and water on a map, and try to nest such places as deeply as you can. Each ring that closes is
named and joins a family tree, and each of the eleven levels has a stranger animal than the last.
One careless channel can drain it all back into the sea.

It's a web page of HTML and SVG, written in Stet, and it needs no server of its own.

## Running it

    stet run        # serves the page, and needs Node 22.15 or later
    stet test       # runs the tests, most of which need Chromium
    stet prove      # proves the claims
    stet release    # writes the site to site/dist

### Your first ring

The clusters change every day, so this example uses a link to the deal of 1 January 1970.

1. Run `stet run`, and open <http://127.0.0.1:8080/#0100000000000000000000aa096e2c>.
2. Press "Sail this deal". You have 8 wonder and 40 moves left, and the middle island has a gap in
   its southern shore.
3. Leave the mouse off the map. Press 1 to hold the Mesa, and then ↑ to bring it to the middle of
   the map.
4. Press → once and ↓ four times. The line below the map says "A new lake forms on Pebblestead
   Island. Cinderhaven Island reaches depth 3."
5. Press Enter. Loch Willowness joins the family tree, and you have 17 wonder, depth 3 and 39 moves
   left.

## How to play

One game is a **voyage**, and its **deal** sets the opening map and the order of the clusters.
Everyone has the same deal on the same date, unless they ask for a random one, and a voyage keeps
the deal that it began with. Deals are numbered. One from 0 to 99,999 is named by its date, and any
other has a name like "Deal 123456789".

On each move you pick one of three clusters, turn or flip it, and lay it over whatever is there.

- **With a mouse or a pen,** click to place, and right-click to turn.
- **By touch,** tap or drag to aim, and then press Place. Pinch to zoom. When a second finger lands,
  on the map or off it, the aim goes back to what it was before the first did, even in the middle of
  a drag. No finger aims again until all have lifted.
- **By the keys,** 1, 2 and 3 choose a cluster and go to the map. There the arrows aim, Enter or
  Space places, and Escape takes the cluster off. R turns, F flips and Ctrl+Z undoes.

The **forecast** below the map tells you what a move would form, merge or drain, before you make it.
It spells out the first two changes and counts the rest. It says "Careful!" if a place would be
wiped out, or any piece of one brought nearer to the sea. Shrinking, and a merger at one depth, only
show their cost. The log has the whole news of every move, however long the voyage.

Your score is called **wonder**, and is what all the animals on the map are worth. A place's
**depth** is the number of shores between it and the sea, and deeper animals are worth more. A place
starts with one animal and gains one each move. Every six squares make room for one more, up to
four. The score is recorded after 40 moves, and then you may keep building.

You can undo the last 60 moves, and reloading doesn't let you go further back. Redo doesn't outlast
a reload, another tab's save or a new voyage. An undo doesn't take back a best score, or a sighting
in the field guide.

## The rules

### Places and their names

Land joins at corners, and water joins only along edges. The sea goes on beyond the map, so nothing
is built on the rim, and the sea is larger than any lake.

When two places merge, the larger keeps its name, with age breaking ties. A place's size is its own
squares before the move, without what's inside it. Of places named in the same move, the first in
reading order is the older. Age goes with the name, and so sets the herd. A move can also split
places, so the whole rule is this:

1. A place gets a new name just when it isn't the sea and holds no old place's largest piece. Of
   equal pieces, the largest is the one whose new place comes first in reading order.
2. The old places hand their names to the rest in turn. The sea goes first and stays the sea, and
   the others go by size and then by age. Each names whichever of those places is still unnamed and
   holds most of its squares, or the first in reading order in a tie. If no such place holds any,
   its name is lost.

The forecast and the log follow the name. They tell of every lost name, and never say that a place
becomes part of another, or drains whole, while its name is still on the map.

### Saving, and several tabs

The browser keeps the voyage, the charts, the field guide and your best score, and all of its tabs
share them. A save holds only moves, so its map is always worked out by these rules. A damaged save
loses its moves from the first impossible one, and one that can't be read is set aside. A tab that
has missed another's moves catches up with them, in place of whatever step you asked for.

If the browser won't save, the page says so and you may play on. It tries again at each step, and as
the tab is closed or reloaded. If another tab saves a voyage that has moves before then, the unsaved
moves give way, and the message that says so stays until it's dismissed. They don't give way to a
voyage with no moves, but are saved over it.

### Opening on today's deal

When the page is opened or reloaded, it starts today's deal by itself if all of these are so:

- The voyage's deal is named by a date before today.
- The voyage has just 40 moves, or none. Undone moves don't count.
- It was last played before today. Placing, undoing, redoing, resuming and starting count as
  playing, even for a deal that started by itself. Opening the page doesn't, and nor does a key that
  does nothing, or asking for a new voyage and then not going on.

The page then says "Here's today's deal." in place of the old result. A tab that was left open
follows the new save, unless its own last save failed. If a finished voyage can't be kept as a
chart, it stays and shows its result. The page says why, asks nothing, and tries again at the next
opening.

Days change at the player's own midnight, though not on a page that's left open. The day of play is
the date on their clock at the time, so if the clock is put back, a voyage stays until that date has
passed. One that was saved before days of play were recorded stays until it's next played.

### The chart room

A **chart** is a voyage that has been kept. It has the deal and the moves, without any that were
undone. Before a voyage that has a move is replaced, it's kept in the chart room, which lists the
latest kept first. Each card shows a small map, the deal, the moves, the depth and the wonder, and
the wonder after move 40 if it got that far. Keeping the same deal and moves again only brings that
chart to the top.

The room holds 30 charts, and never drops one to make space. If it's full, or the browser won't
save, nothing changes and the page says why. If you had asked to replace your voyage, you may then
go on and lose it. You agree to lose only the voyage that you were asked about, so if another tab
changes it meanwhile, you're asked again. A saved chart that can't be read isn't listed, but its
text is left alone, and so are the other charts.

- **Resume** swaps a chart with your voyage, so it works in a full room. The chart has the hand and
  the undos that it had when last kept, and no redo, and it leaves the room only once it's saved as
  the voyage. One of just 40 moves shows its result, as a reload does. One with your voyage's own
  deal and moves just leaves the room.
- **Sail this deal** starts a chart's deal afresh, and leaves the chart in the room.
- **View** shows a chart at full size, with its figures, animals, family tree and log. It opens at
  the last move. You can reach any other, from 0 on, by the buttons, the slider, the move's number,
  or ←, →, Home and End. Nothing can be placed, undone or earned there. "Back to my voyage" returns
  to yours, with its undo and redo.
- **Delete** asks first.

### Links

"Copy link" is on every chart and on the voyage, even one with no moves, and "Copy result" has the
deal and the link too. A link holds the whole chart, whichever move is showing. For 40 moves it adds
at most 300 characters to the page's address, and beyond 1,000 moves there's none. The top of
link.stet gives the format.

Whatever follows a # in the address is taken as a link, and opening one views its chart. A link
that's cut short, can't be read, or has an impossible move or too many, is refused whole.

"Keep" puts a link's chart in the room, where it's marked "Shared" and can't be resumed. A chart
that's also kept from your own voyage, before or after, is your own, with its undos as they were.
The room knows that only while the chart is there, so one that you've resumed or deleted comes back
from its link as "Shared".

### The page

Each level has its own color. Water is always blue and land never is, even where a warning has
outlined it in red. The family tree has a line from each parent to its children, and each place's
wonder beside its name.

In any window from 320 by 160 up, the map is at least 200 pixels wide, and the page never scrolls
sideways. Where the panels don't fit beside the map, they go below it, and the forecast and Place
stay at the foot of the window until the map has scrolled past.

Messages leave the three top buttons, the hand and Place clear. They're over the log on a wide
screen, and otherwise over the map, or below the hand once the map has scrolled away. The notice of
a failed save is just above the forecast.

A double click or tap that closes a dialog or a message does just what one does. For half a second
after it closes, a press within 30 pixels of the same spot is ignored, and starts that half second
again.

## What always holds

- Every island and lake has exactly one surrounding parent, ending at the sea.
- No name belongs to two places, or passes to a place that holds none of its squares. When a place
  loses its name, no place that holds any of its surviving squares has the name of a smaller place,
  or of an equal but younger one. If both of those would hold with names going only to largest
  pieces, that's where they go.
- A cluster is laid only when the player places it, and where they aimed it.
- Every move is saved, unless the page has said that it can't save and the browser still wouldn't at
  the last try, or has said that it has caught up with another tab. A tab never erases another's
  moves.
- No chart, and no replaced voyage that has a move, is lost unless the player agrees to lose it.
- A voyage that's part-way through, built on beyond move 40, or played today is never replaced
  unless the player asks.
- Today's deal is the same, whether it starts by itself or is chosen.
- A chart that's resumed, viewed or opened from its link has just the map, names, wonder and log
  that it had when it was played.
- Viewing or keeping someone else's chart never changes the voyage, the field guide or the best
  score.

## Known limits

Work can be lost in these ways:

- Moves that are undone in a resumed chart are lost, with no question, when another deal starts.
  That may be the whole chart.
- A save that's cut short gives a fresh deal, with no message.
- A slow second tap can land on "Delete it" or "Go on and lose it".
- Once it's dismissed, the notice of a failed save doesn't come back while the storage stays full.
- A browser that's killed can lose its last minute of saves.

The chart room and the daily deal have these limits:

- A daily player fills the room in 30 days. Today's deal then doesn't start by itself until they
  make space.
- If the browser stops saving in the middle of a swap, the room may be left with 31 charts.
- Opening a link holds up today's deal until the page is next opened or reloaded without one. A
  damaged link doesn't, since it shows no chart.
- In a browser that has never saved a voyage, each tab has the deal of the day that it opened. If
  two tabs show different days' deals, the first move in either takes both to its deal.

The page itself has these:

- A pen that can't hover places a cluster at its first tap, before the forecast can warn of it.
- A forecast that's too long for its line scrolls inside it, as it often does on a phone that's held
  sideways.
- In a window that's too short to leave them a gap, messages may cover the top buttons or the hand.
  On a phone, they may cover part of the chart room until they fade.
- Loading, viewing or resuming a voyage replays all of it, which can take a second for 500 moves,
  and four for 2,000.
- Stet's pages are experimental, and this one has only been tried in Chromium.

## What's proved, and what's only tested

Each item first says what's proved, for every map that can be made. The proofs are about calls that
return. Working out a move is proved to end, but that it never panics is only tested.

- **Places.** Each is all land or all water, is in one piece, and joins nothing outside itself. The
  rim is sea. Every other place has one parent of the opposite terrain, which lies on every path
  across edges from it to the rim. Each line of parents ends at the sea, and every shore is between
  a parent and its child.
- **Names.** All of the rules for names and ages hold, and a place whose squares are unchanged is
  never renamed. The proofs go by serial numbers, so making up different words is only tested.
- **Moves.** A move is refused, and changes nothing, just when its cluster would touch the rim or
  pass it. Otherwise it lays just the held cluster, as previewed, and replaces it with the next of
  the deal. The shapes, the opening maps, the deal's order and aiming are only tested.
- **The forecast and the log.** A move's news has every new place, every name that's lost or changes
  depth, every other place that loses a piece to a shallower one, and nothing untrue. It follows the
  name, it's marked harmful by the rule for "Careful!", and the log gains just what was previewed.
  Its wording and order, that nothing is told twice, where it says that a new place is, and its
  count of animals that are crowded out are only tested.
- **Wildlife.** Nothing is deeper than 11, deeper species are worth more, and herds and wonder
  follow their rules. The census counts every animal outside the sea, and all of the wonder. Each
  species' points are only tested.
- **Records.** Recording a voyage sights the animals down to its deepest place, and takes a higher
  score only at move 40. Neither that nor merging records ever lowers them. That every move is
  recorded, and the records then saved, is only tested.
- **The room.** Keeping puts a chart on top and leaves the rest in order. It never drops or doubles
  a chart, or makes your own one shared. It's refused, and changes nothing, just when a new chart
  meets a full room outside a swap. Removing takes just that chart. Saving and reading the room, and
  its cards, are only tested.
- **Asking before a loss.** A chart is removed only after a yes, or after it has been resumed. A new
  deal replaces a voyage that has a move only after a yes, or after the room has been saved. It's
  only tested that the yes or the save was about that very chart or voyage, that the page notices
  when the browser won't save, and that Resume keeps the voyage that it replaces.
- **Today's deal.** The rule lets a voyage go just when its three conditions are met. The opening
  starts a deal only if the rule allows it on the calendar's date, and it asks no question and
  resumes no chart. Working out the dates, that the rule is given the right voyage, that the deal
  then does start, and that nothing else replaces a voyage unasked are only tested.
- **Viewing.** A chart that's replayed to any move is just the voyage that those moves make, and the
  replay stops short only at an impossible move. Opening a chart from the room saves nothing, and
  keeping a link's chart saves only the room. The rest of viewing, and that a resumed chart is as it
  was, are only tested.
- **Links.** A chart has a link just when it has at most 1,000 moves. The link reads back the same,
  and adds at most 300 characters for 40 moves. One that's cut short after the #, or has an
  impossible move or too many, is refused. That a sound link opens, and one with a changed character
  doesn't, are only tested.

**Everything else is only tested.** That includes undo and redo, saving the voyage, keeping tabs in
step, which presses aim and place, and all that the page draws. The page's tests use a mouse,
fingers and keys, several tabs, a full room, a browser that won't save, and windows from 320 by 160
up. They also check that the log's numbers have room up to four digits, and that the whole field
guide shows without scrolling from 1153 by 650 up. Depths, names, undo and the room are each
compared with a separate, plain model.

One voyage of 161 moves, the packing of moves and one link are pinned. **If those tests fail, in
long_voyage.tests, course.tests or link.tests, the change would rewrite people's maps or break their
links.**

Speed is measured by hand. The room isn't read until it's needed, and it opens in about a fifth of a
second with 30 charts of 160 moves or of 2,000. Opening on today's deal takes about as long as a
reload.

## The code

It's all in site/src, and the helpers that the page's tests share are in site/src/helpers. The top
of app.css says which layout a window gets.

| Part | Modules |
|-|-|
| Rules, with no vars or views | grid, cluster, regions, nesting, place, names, atlas, wildlife, news, deck, voyage, session, records, course, room, replay, link, daily |
| Geometry | shoreline, scenery |
| What the browser keeps and knows | saving, record_book, archive, calendar |
| State | game, sailing, viewing, sharing, aim, pointer, double_clicks, splash |
| Views | app, board, map_view, life, animals, hand, status, family, logbook, guide, help, harbor, ending, chart_room, viewer, messages |

The page uses Stet's look, icons, dialogs, toasts, notices, tooltips, shortcuts, tree view and undo.
It leaves out extra/zoomable, because a drag, a double click and the arrow keys are all needed for
placing clusters and stepping through charts, so the browser's own pinch zooms instead. It leaves
out extra/data_table, because the chart room is a gallery of maps in one fixed order, with no
columns to sort or filter.
