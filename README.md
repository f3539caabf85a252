# Islands Within Lakes

A map-making game. Lay dealt clusters of land and water to make an island in a lake on an island,
and keep going. Each ring that closes is named and joins a family tree, and each of the eleven levels
has a stranger animal than the last. One careless channel can drain it all back into the sea.

It's a page of HTML and SVG, written in Stet. Stet's pages are experimental, and this one has only
been tried in Chromium.

    stet run --watch    # serves the page, and needs Node 22.15 or later
    stet test           # runs the tests, some of which need Chromium
    stet prove          # proves the claims
    stet release        # writes the site to site/dist

## Playing

Pick one of your three clusters, turn or flip it, and lay it anywhere. It replaces what's under it.
The line below the map tells you first what it would form, merge or drain. It says "Careful!" if a
place would be wiped out, or any piece of one brought nearer to the sea. Mergers at one depth, and
shrinking, show their cost without that. Each level has its own color. Water is always blue and land
never is, even in a place that the warning has outlined in red.

- **Mouse:** click to place, and right-click to turn. A pen is a mouse.
- **Touch:** tap or drag to aim, and then press Place. Pinch to zoom. When a second finger lands, on the
  map or off it, the aim goes back to what it was before the first did, even in the middle of a drag.
  No finger aims again until all have lifted.
- **Keys:** 1, 2 and 3 choose a cluster and go to the map, where the arrows aim and Enter places.
  R turns, F flips and Ctrl+Z undoes.

A double click or tap that closes a dialog or a message does just what one does. For half a second after
it closes, a press within 30 pixels of the same spot is ignored, and starts that half second again. A
press that's later or further away counts.

The family tree has a line from each parent to its children, and each place's wonder beside its name.

Your score, called wonder, is what all the animals on the map are worth. A place starts with one
animal and gains one each move. Every six squares make room for one more, up to four. The score is
recorded after 40 moves, and then you may keep building. Everyone's deal is the same on the same
date, unless they ask for a random one, and a voyage keeps the deal that it began with. You can undo the
last 60 moves, and reloading doesn't let you go further back. Redo doesn't outlast a reload, another
tab's save or a new voyage. An undo doesn't take back a sighting or a best score.

In any window from 320 by 160 up, the map is at least 200 pixels wide, and the page never scrolls sideways.
Where that leaves no room for the panels beside it, they go below, and the forecast and Place stay at the foot
of the window until the map has scrolled past. A forecast that's too long for its line scrolls inside it.

Messages leave the three top buttons, the hand and Place clear. They're over the log on a wide screen, and
otherwise over the map, or below the hand once the map has scrolled away. The notice of a failed save is
just above the forecast. In a window that's too short to leave them a gap, messages may cover the top buttons
or the hand.

The voyage, the charts, the field guide and your best score are kept in the browser, though one that's
killed can lose its last minute. A damaged save loses its moves from the first impossible one. A tab that
has missed another's moves catches up with them, in place of the step that you asked for. The log shows
every move's news, however long the voyage. Loading replays every move and draws that whole log, which
takes about a second for 500 moves, and four for 2,000.

If the browser won't save, the page says so and you may play on. It tries again at each step, and as the
tab is closed or reloaded. If another tab saves a voyage that has moves first, the unsaved moves give way,
and a message that this tab has caught up stays until it's dismissed. They don't give way to a voyage with
no moves, such as a deal that has just started, but are saved over it.

These always hold:

- A cluster is laid only when the player places it, and where they aimed it.
- Every move is saved, unless the page has said that it can't save and the browser still wouldn't at the
  last try, or it has said that it has caught up with another tab. A tab never erases another's moves.

## Opening on today's deal

When the page is opened or reloaded, it starts today's deal by itself if all of these are so:

- The voyage's deal is named by a date before today.
- It has just 40 moves, or none. Undone moves don't count.
- It was last played before today. Starting it, resuming it, placing, undoing and redoing count as
  playing. Just opening the page doesn't.

The page then says "Here's today's deal.", in place of the old result, and a finished voyage is kept in
the chart room. Days change at the player's own midnight, but a page that's left open doesn't change then.
A voyage that was saved before days of play were recorded stays until it's next played.

The ticket leaves these cases open, and this is how they were decided:

- If the finished voyage can't be kept, because the room is full or the browser won't save, it stays and
  shows its result. The page says why, and asks nothing. It tries again at the next opening.
- Opening a link to a chart leaves the voyage alone, since viewing never changes it. Today's deal waits
  for the next opening or reload without one. A damaged link shows no chart, so it doesn't hold that up.
- A deal that starts by itself was started that day, so if it's left with no moves, the next day's
  replaces it. Asking for a new voyage and then not going on isn't playing, and nor is a key that does nothing.
- The day of play is the date on the player's clock at the time. If the clock is later put back, a
  voyage stays until that date has passed.
- The tabs share one voyage, so one that was left open follows when another opens on today's deal, unless
  its own last save failed. In a browser that has never saved a voyage, each tab has the deal of the day
  that it opened, until one of them is played.

These always hold:

- A voyage that's part-way through, built on beyond move 40, or played today is never replaced unless
  the player asks.
- Today's deal is the same, whether it starts by itself or is chosen.

## The chart room, and links

A chart is a voyage's deal and moves, without any that are undone. A deal from 0 to 99,999 is named by
its date, like "8 January 2027", and any other like "Deal 123456789".

- **Keeping.** Before a voyage that has a move is replaced, it's kept as a chart. "Chart room" lists the
  charts, latest kept first, the same in every tab. Each shows a small map, its deal, moves, depth and
  wonder, and its wonder after move 40 if it got that far. Keeping the same deal and moves again only
  brings that chart to the top.
- **Resume** takes a chart out of the room and makes it the voyage, with the hand and undos that it had
  when last kept, and no redo. That's a swap, so it works in a full room. **Sail this deal** starts a
  chart's deal afresh, and leaves the chart. **Delete** asks first.
- **The room holds 30 charts,** and never drops one to make space. If it's full, or the browser won't
  save, nothing changes and the page says why. Where a voyage was to be replaced, you may then go on
  and lose it. A tab that has missed another's moves catches up, in place of replacing the voyage.
- **View** shows a chart at full size, with its figures, animals, family tree and log. It opens at the
  last move, and you can step or jump to any other, from 0 on, by the buttons, the slider, the move's
  number, or ←, →, Home and End. Nothing can be placed, undone or earned there. "Back to my voyage"
  returns to yours, with its undo and redo.
- **Copy link** is on the voyage and on every chart, and "Copy result" has the deal and the link too. A
  link holds the whole chart, and needs no server. For 40 moves it adds at most 300 characters to the
  page's address, and beyond 1,000 moves there's none.
- **Opening a link** views its chart, and "Keep" puts that in the room, marked "Shared". A shared chart
  can't be resumed. One that's also been kept from your own voyage, before or after, is your own. A link
  that's cut short, can't be read, or has an impossible move or too many, is refused whole.

The ticket leaves these cases open, and this is how they were decided:

- A voyage with no moves has a link too, which passes on its deal. A viewed chart's link has all of its
  moves, whichever one is showing.
- Whatever follows a # in the address is taken as a link. The top of link.stet gives the format.
- Keeping a link's chart over your own leaves its undos as they were. The room knows a chart as your own
  only while it's there, so one that you've resumed or deleted comes back from its link as "Shared".
- Resuming a chart of just 40 moves shows its result, as a reload does. Resuming one with the voyage's
  own deal and moves just takes it out of the room.
- You agree to lose only the voyage that you were asked about. If another tab changes it meanwhile,
  you're asked again.
- A resumed chart leaves the room only once it's saved as the voyage. So if the browser stops saving in
  the middle of a swap, the room may be left with 31.
- A saved chart that can't be read isn't listed, but its text is left alone, and so are the other charts.

These always hold:

- No chart, and no replaced voyage that has a move, is lost unless the player agrees to lose it.
- A chart that's resumed, viewed or opened from its link has just the map, names, wonder and log that
  it had when played.
- Viewing or keeping someone else's chart never changes the voyage, the field guide or the best score.

## The rules that it keeps

1. Land joins at corners, and water joins only along edges.
2. Every island and lake has exactly one surrounding parent, ending at the sea.
3. When two places merge, the larger keeps its name, with age breaking ties.

The brief leaves these cases open, and this is how they were decided:

- A place's size is its own squares, without what's inside it, as they were before the move.
- The sea goes on beyond the map. So nothing is built on the rim, and the sea is larger than any lake.
- Of places named in the same move, the first in reading order is the older.
- A place gets a new name just when it isn't the sea and holds no old place's largest piece. Of equal
  pieces, the largest is the one whose new place comes first in reading order.
- The other places take old names. The old places choose in turn: the sea first, which stays the sea,
  then by size, then by age. Each gives its name to whichever of those places is still unnamed and holds
  most of its squares, or the first in reading order in a tie. If none that's still unnamed holds any of
  its squares, its name is lost.
- Age goes with the name, and so sets the herd.
- The forecast and the log follow the name. They never say that a place becomes part of another, or
  drains whole, while its name is still on the map. Every lost name is told of, though the forecast
  spells out only a move's first two changes, and counts the rest.

So these always hold:

- When a place loses its name, no place that holds any of its surviving squares has the name of a
  smaller place, or of an equal but younger one.
- No name belongs to two places, or passes to a place that holds none of its squares.
- If a move would keep both of those with names going only to largest pieces, that's where they go.

A save holds only moves, so its names and wonder are always worked out by these rules.

## What's proved

These hold for every map that can be made. Nothing is proved about what the page draws, about saving the
voyage, about keeping tabs in step, or about which presses aim and place. Those are only tested.

- **Joining.** Each place is all land or all water, is in one piece by rule 1, and joins nothing
  outside itself. Edges and corners there are those of the rows and columns that you see. Dividing a
  map into places always comes to an end (grid.stet, regions.stet).
- **Parents.** The rim is always sea. Every other place has one parent of the opposite terrain, and
  its line of parents ends at the sea. Every shore is between a parent and its child, and any journey
  from a place to the rim, by steps across edges, passes through its parent (nesting.stet).
- **Names.** Which places get new names, and which old name each of the others takes, are just as the
  rules above say, and the three things that always hold there do. Of places named in one move, the first
  in reading order is the older. A place whose squares are unchanged is never renamed, and a name keeps
  its age. The proofs tell names apart by their serial numbers. Making up their words, and that those
  differ, is only tested (place.stet, atlas.stet).
- **Moves.** A move is refused just when part of its cluster would be on the rim or beyond it, and
  then nothing changes. Otherwise its preview is the old map with the held cluster on it, turned and
  flipped as asked, and every other square is left alone. Playing it makes that map, and replaces
  just that cluster with the next of the deal. Reading a shape from its sketch, the deal's order and
  aiming are only tested (cluster.stet, voyage.stet).
- **Forecast and log.** A move's news has every place that it forms, every name that's lost or that moves
  to another depth, every other place that loses a piece to a shallower one, and nothing that didn't
  happen. A place is told of as merged away or wiped out just when its name is lost. A move is marked
  harmful just when a place would be wiped out, or any piece of one brought nearer to the sea. The log gains
  just the preview's news. The wording and order, that nothing is told twice, where it says that a new
  place is, and the count of animals that are crowded out are only tested (news.stet, voyage.stet).
- **Wildlife.** Nothing is deeper than 11, and each depth's species is worth more than those of the
  depths before it. Herds grow from one to four as Playing says, and wonder is what they're all worth.
  The census counts every animal outside the sea, and accounts for all of the wonder. The points for
  each species are only tested (nesting.stet, wildlife.stet).
- **Records.** Recording a voyage never lowers the best score or takes back a sighting. It sights the
  animals down to the map's deepest place, and takes the score only if that's higher and just 40 moves
  have been made. Adding those to the saved records keeps the higher of each. That every move is recorded,
  whether played or loaded, and that the records are then saved, is only tested (records.stet).
- **The room.** Keeping puts a chart on top, and leaves the rest in order. It never drops a chart or
  makes the player's own one shared, and no two have the same deal and moves. It's refused just when the
  chart is new, there are already 30 and it isn't a swap, and then nothing changes. Removing takes just
  that chart. Saving the room and reading it back, and each card's map and figures, are only tested
  (room.stet).
- **Asking before a loss.** A chart is removed only after the player has said yes, or it has been resumed.
  A new deal replaces a voyage that has a move only after the room has been saved, or the player has said
  yes. The rest is only tested: that the yes or the save was about that very chart or voyage, that the page
  notices when the browser won't save, and that Resume keeps the voyage that it replaces (app.stet,
  sailing.stet).
- **Opening on today's deal.** The rule lets a voyage be replaced just when the three conditions above are
  all so, and so never one that's part-way through, built on, played today or on today's deal. The opening
  starts a deal only if that rule allows it, and asks no question. It finds today's deal in the same way as
  the "Today's deal" button. The rest is only tested: working out today's date and the day of play, that
  the rule is given the right voyage, that the deal then does start, and that nothing else replaces a voyage
  unless the player asks (daily.stet, app.stet).
- **Viewing.** A chart that's replayed to any move has just the map, names, hand and log that playing those
  moves on that deal makes. The replay stops short only at an impossible move. Opening a chart from the room
  saves nothing, and keeping a link's chart saves only the room. That nothing else in viewing touches the
  voyage or the records, and that a resumed chart is as it was, are only tested (replay.stet, viewing.stet).
- **Links.** A chart has a link just when it has at most 1,000 moves, and the link reads back as the same
  deal and moves. For 40 moves, it adds at most 300 characters from the # on. A link that's cut short in
  that part is refused, and one that's accepted has at most 1,000 moves, all of them possible. That a sound
  link opens, and one with a changed character doesn't, are only tested (course.stet, link.stet).

It's proved that working out a move always ends. That it never panics is only tested, and the proofs
above are about calls that return.
Saved text is checked at run time: what can't be read is set aside, and a voyage is replayed up to its
first impossible move.

## What's only tested

- The shapes, the openings and the deal, which changes at the player's own midnight.
- That a cluster fits wherever it's aimed, and that made-up names differ from each other.
- Undo, redo and the limit of 60. They're compared with a plain list of voyages, across reloads.
- That a saved voyage comes back the same. One of 161 moves, which plays every shape in all eight
  poses, is held to its map, names and wonder after each move. **If long_voyage.tests fails, the change
  would rewrite the maps that people have saved.**
- That water is blue, land isn't and levels differ. Those colors are read from the style sheets.
- That the smoothed shores show each square as the right place.
- All that the page shows and does: mouse, touch and keys, the tree and its lines, the guide, saving,
  two tabs at once, a tab that has fallen behind, and the layout at five sizes. The census is read back
  at depth 7, and the score, the tree, the guide and the animals at depth 11.
- Going on after a failed save, whether another tab has played or started a deal meanwhile, or the save has
  been removed or damaged.
- That a second click or tap does nothing, after the first has closed a dialog or a message, and that two
  fingers leave the aim alone.
- The chart room and links on the page: two tabs, a full room, a browser that won't save, and the layout
  of the room and of a viewed chart. The packing of moves and one link are pinned. **If those tests in
  course.tests or link.tests fail, the change would rewrite people's charts or break their links.**
- The opening on the page: midnight, old saves, a full room, a browser that won't save, links and other tabs.
- The map's width, the forecast and the controls at 64 sizes, from 320 by 160 up.
- That the log's move numbers have room, up to four digits.
- That messages leave the controls clear, at seven sizes and as the page scrolls.
- That the whole field guide and its hint show without scrolling, in windows from 1153 by 650 up.

Depths are also compared with a separate model, which counts the shores between a square and the sea,
names with one that lets the old places choose in turn, and the room with a plain table of charts.

Speed is measured by hand. The room isn't read until it's needed, and it saves each card's map and
figures, so it opens in about a fifth of a second with 30 charts, of 160 moves or of 2,000. Viewing or
resuming a chart replays it, which takes about as long as loading it. Opening on today's deal takes about
as long as a reload, even with 29 charts of 2,000 moves in the room.

## The code

It's all in site/src.

| | |
|-|-|
| Rules, with no vars or views | grid, cluster, regions, nesting, place, names, atlas, wildlife, news, deck, voyage, records, course, room, replay, link, daily |
| Geometry | shoreline, scenery |
| State | game, aim, double_clicks, splash, archive, sailing, viewing, sharing |
| Views | app, board, chart, life, animals, hand, status, family, logbook, guide, help, harbor, ending, chart_room, viewer, messages |

It uses Stet's look, icons, dialogs, toasts, notices, tooltips, shortcuts, tree view and undo. It leaves out
extra/zoomable, because a drag, a double click and the arrow keys on the map are all needed for
placing clusters, and the arrows step through a viewed chart. On a phone, the browser's own pinch zooms
instead. It leaves out extra/data_table, because the chart room is a gallery of maps in one fixed order,
with no columns to sort or filter.
