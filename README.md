# The Dish Rack Almanac

Six dishes drip from seven until midnight, each more slowly as it empties. Their ribbons braid
wherever two fall into rhythm, and an eclipse is doodled in wherever all six land at once.

It's a web page of HTML and SVG, written in Stet. Stet's pages are experimental, and this one has
only been tried in Chromium.

    stet run --watch    # serves it at http://127.0.0.1:8080
    stet test
    stet prove

## Using it

- **Drag along the ribbons** to choose a moment, or go to one from tonight's list. **Listen** turns
  on the plinks, and **Hurry** runs the evening at 240 times the speed, in silence.
- **Pick a rhythm** from the list, by N or by "Take me there", and the card keeps it, but for the few
  seconds of an eclipse or a pour. The pick ends for good when the moment leaves that rhythm, you go
  to another sight, or the plan changes in any way. With no pick, the card shows the newest rhythm.
  The braid that the card names is ringed. So is its row of the list, which scrolls to keep it in view.
- **Zoom** with the slider, the wheel or a pinch. The last of the zoom closes in on one drop of the
  chosen dish, in slow motion.
- **Drag a dish** to another peg, or **tilt** it with the curved arrows. A steeper dish drips faster,
  and one on the top shelf feeds whatever it leans toward. Try the plate over the ladle.
- A change holds from the moment on show, and rubs out any later ones. Undo takes it back.
- The address holds your changes, and the moment, zoom, dish and pick that you last chose or paused
  at, to reload or share. A link that names no dish opens on the plate, and one whose pick isn't
  playing at its moment opens with no pick. Unless each change is later than the one before, a link is
  too smudged to read.
- Undo reaches back only to when the page was opened. **?** lists the keys.

When more than five rhythms play at once, some braids share a gap, and those are drawn finer for
their whole length. The timeline's height never changes.

Doodles of different kinds step aside for each other, with a tether to their own time, and shrink to
as little as half size when there are many. There's room for one in each 19 pixels of the timeline,
which is 18 in a window 390 wide and 65 at 1,280. Past that they overlap, with the eclipses on top.

A drop that lets go sends a shiver along the wire, which can shake loose another that's nearly
ready. That's why rhythms last for minutes, and why tilting one dish changes every dish's future.

## Presses, swipes and the focus

- **A double click or tap on an eraser or a doodle does just what one does.** A press is the second of
  a double if it comes within three quarters of a second and 30 pixels of a click or tap on either, and
  it's ignored wherever it lands. The same goes for a tap on a row of tonight's list, which then scrolls.
  The tilt arrows count every click.
- **A swipe up or down scrolls the page and does nothing else,** unless it starts on a dish in the
  picture, which it drags. A preview's dishes can't be dragged, so there it scrolls from those too.
- A finger or a pen sets a slider or scrubs the timeline with a tap, or once it has gone 16 pixels
  along, and further along than up or down.
- **Two fingers anywhere on the timeline zoom it,** even on a doodle or a dish's name, and leave the
  moment, the pick and the chosen dish alone.
- **A dish is chosen** by pressing or dragging it, by its name on the timeline, by Enter, ← or → while it
  has the focus, or by a link. The focus alone never chooses one.
- In a close-up, Tab passes over the dishes that are out of the picture. If you zoom past the one that
  has the focus, the whole picture is ringed instead.

## Rubbing out one change

- Each change's row in tonight's list has an **eraser**, which takes away all that was done at that
  moment, as one step of Undo. Changes that are a millisecond apart have a row and an eraser each.
- Earlier changes are untouched, and later ones stay at their moments. A dish that a later change moved
  goes to the same peg, and one that it tilted ends at the same tilt. A swap counts as moving both.
- Every other dish stays as it now stands, unless it's on a peg that a moved dish needs. Then the two
  change places, as they would by hand.
- A later change that's left with nothing to do goes too, and the page says so.
- The moment, the zoom and the chosen dish stay, and so does playing or being paused. The focus goes
  to the row that now comes next in the evening, or else to the last.
- A list that you've scrolled by finger stays there until the evening moves on to another row.

## Wishing

- Under **a wish**, ask for an eclipse, a pour, or two different dishes in one meter or in any. Either
  may be the quicker. Asking pauses the evening, and only sights that begin after that moment count.
- The almanac tries all 69 single changes at that moment, each as if made by hand. It **offers** those
  that bring the sight at least a minute sooner than it's coming, or at all if it isn't. The soonest
  goes first, then the fewest lost, and then by dish, tilts before moves, and left to right.
- Gains and losses count the whole evening's rhythms, eclipses and pours. A sight is the same one if it
  begins on the same millisecond, with the same two dishes and meter.
- Offers appear as they're found, and can be chosen at once. A search that you stop keeps those, and
  says that there may be others. A new wish, or any change to the plan, clears the search.
- When a search ends or is stopped, its first offer is brought into view, unless you've chosen an
  offer meanwhile, or scrolled the wish's tab or the page while that tab was open. Scrolling that
  you did before asking doesn't count. If another tab is open when it ends, that waits until you come
  back.
- Choosing an offer **previews** its evening. Tonight's list marks the gained sights as new, and
  strikes the lost ones through. Moving, tilting, Undo, Redo, rubbing out and wishing are off, and so
  is the wish's own "Take me there", which leads into your own evening.
- **Keep it**, or K, makes the change at the wish's moment, as one step of Undo. The moment and the
  pick stay. **Never mind**, or Escape, goes back to the offers, paused at the wish's moment and zoom,
  with no pick. If the help or a tooltip is open, Escape closes that first. Opening another link ends
  the preview too, even one that's too smudged to read.
- The address goes on holding your own plan, but a copied link holds the previewed one. Neither holds
  the wish.

The search runs in workers, three changes at a time, and takes two to four seconds on four cores. If
no worker can be loaded, the page does the work itself between frames.

## The rules that it keeps

The rules are in site/src/rules/, which has no vars or views. These are **proved** for every way of
arranging the rack, from seven until midnight. `stet prove --list-claims` prints the claims. The proofs
cover what the rules work out. That the page draws, lists and plays it faithfully is only tested.

The water:

- **A moment is identical however you reach it.** The water and the drops at any time are those that
  you'd get by sitting through every millisecond since seven. A change to the rack leaves them as they
  were at every earlier time.
- **Every drop is accounted for.** Those on the dishes, in the tray and evaporated always add up to
  33,300. A falling drop counts as its dish's until it lands.
- **Each drop or pour that lets go lands exactly once,** 400 ms later, unless midnight comes first.
  Nothing else lands. From a dish that leans on the top shelf, it lands on the dish that's beneath that
  side by then, if there is one. Otherwise it lands in the tray. Water moves in no other way, except by
  drying in a draft.
- **A full ladle tips in place of its next drip.** Each new drop's pace comes from its dish's water,
  its tilt and the time since the latest pour. It's never quicker for the dish being emptier or flatter,
  or the pour longer ago. That a pour really hurries the drips and wakes a stopped dish is only tested,
  and a dish that's too dry sleeps through it.
- **A wet dish drips.** One that holds 350 drops or more is always growing a drop, which lets go
  within 45 seconds, unless midnight comes first.

The sights:

- **The rhythms that are found are just those that occur in the drips.** In a rhythm, two dishes
  land on the same millisecond at each bar line, for at least eight bars and three minutes. In each
  bar they drip just as many times as one of the seven meters says, with every gap within an eighth
  of an even beat. Every such stretch is found, from its first bar to its last.
- **A change never unmarks a rhythm that had already earned its mark.** One that had played eight
  bars and three minutes before the change stays marked from the same first bar, and earlier eclipses
  and pours stay too. That's proved of tilting and moving. For rubbing out, only the earlier drips are
  proved to stay. Other marks in the past may be redrawn, since they describe the evening as it now
  stands: a rhythm that's cut short goes unmarked, and a woken dish's "last drip" goes.
- **Tonight's list has just the sights that occur,** in order: every rhythm, change, pour and eclipse,
  and the last drip of each dish that stops over 45.4 seconds before midnight. At an eclipse, all six
  drips land on the same millisecond.
- **Each drip has one plink,** there are no others, and just the pours have a pour's noise.
- **No braid lies over another while both rhythms play.** Every rhythm is given a braid, in one of
  the five gaps between the ribbons. Two that play at once in the same gap get different rows of it.
- Every other sight in view is given a doodle, or shares one with a sight of its kind. That they share
  only when they're within 20 pixels is only tested.
- The card is only ever headed by a sight that's on. Nothing but an eclipse or a pour takes it from a
  pick that's playing.
- The next sight, for N and the card's "Take me there", is the soonest that's still ahead. If several
  begin together, it's just one of them.
- Scrubbing reaches the moment that's asked for, zooming never changes it, and it's always in view.

Your changes:

- No two dishes share a peg. Moving or tilting one changes no other, except the one that it swaps with.
- **Rubbing out a change leaves the past alone, and one Undo brings back the very plan.** The change
  goes, and the rack, the water and the drops are as they were at every earlier time.
- **The later changes still do what they did,** at their own moments. Each takes the dishes that it
  moved to the same pegs, and those that it tilted to the same tilts. It affects no other dish, except
  that one in the way goes to a peg that a moved dish has left. A change with nothing left to do goes.
- **An offer never lies, and none is missing.** A finished search offers just the single tilts and
  moves that bring the wished sight after the wish's moment, a minute or more before any that's coming.
  Each offer's sight, gains, losses and count of later changes are those of making that change by hand.
  The soonest goes first, and then the fewest lost. Keeping an offer leaves the very plan that was
  previewed, and any change to the plan clears the offers.
- **Wishing and previewing change nothing of the plan, Undo or Redo.** During a preview, moving,
  tilting, Undo, Redo, rubbing out and wishing change nothing at all.
- A preview's list has all of its own sights and the lost ones, in order, and just the gained ones
  are new.
- **No arrangement or link can hang or crash the rules.** That covers reading a link, working out an
  evening, looking up a moment, finding its rhythms, sights and plinks, weighing a change against a
  wish, and working out the plan that's left when one is rubbed out.

These are **only tested**:

- The numbers above, such as 400 ms and three minutes, which the proofs take from the code.
- That a dish slows at all as it empties or is laid flatter, and by how much.
- That a drop lets go early only when a shiver shakes it loose, and that there are any rhythms or
  eclipses to find.
- That no rhythm is marked twice, and no sight is listed twice.
- How long a sight counts as on, how early you're taken to it, and which rhythm the card shows when
  there's no pick.
- That the page hands the rules the right plan, rhythms and times, and then draws, lists and plays
  what they say. That includes how wide a ribbon is, where a braid, a splash or a stream is drawn,
  which plinks are hushed, and whether one sounds like the tray or a dish.
- That a braid is drawn within its row, that braids keep their full size on an evening that never
  has more than five at once, and that doodles keep clear of each other.
- When a pick begins and ends, that it changes no count or plink, and which braid and row are ringed.
- That a link holds your changes, and shows the same moment, card and close-up as the page that it was
  copied from. Also which links are refused, and that the address keeps up.
- What Redo brings back, and what Undo does after anything but rubbing out one change.
- That the page carries a search through to its end, that there are 69 changes, how the remaining ties
  are ordered, and how an offer is worded.
- Where a preview begins and leaves the moment and the pick, and what the address and a copied link
  hold meanwhile.
- That each eraser rubs out its own row's change, what the page then says, and that the moment stays,
  the pick ends and the focus is in the list. Also which peg a dish in the way takes, if several
  were moved at once.
- When the first offer is brought into view.
- The pointer, the fingers and the keys, and so all that's under "Presses, swipes and the focus".
- That the rest of the page doesn't crash. Its sums and indexes are **checked at run time**.

Tests check which plinks are played and when, but nobody has listened to them.

## The code

Beside rules/, site/src/ has state/ for the vars, and scene/, timeline/, panel/ and sound/ for what
you see and hear. rules/planner.stet holds the plan, its history, the search and the preview as one
value, so that its claims cover every way of changing them. Five files in rules/ are only for the
proofs: watching.stet says what a moment means, laws.stet what has to happen in each millisecond,
soundness.stet why a dish always holds the water that's landing, proofs/rhythm.stet why the search
misses nothing, and proofs/earned.stet why a change keeps the marks that were earned.

It uses Stet's look, icons, tabs, dialog, toasts, tooltips, shortcuts, data_table, gestures and undo.
It leaves out these parts that might seem to fit. extra/zoomable enlarges a picture both ways, whereas
the timeline zooms only in time and is redrawn as it does. extra/sortable orders the rows of a list,
whereas the dishes swap pegs in a drawing and leave gaps. A wish's choices are a few plain words each,
which need neither widgets/combobox's typing nor widgets/menus' markup, so they're the browser's own
selects. gestures.Taps knows a double only once it has lifted, and by then a mouse has scrubbed.
