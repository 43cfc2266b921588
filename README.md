# The Dish Rack Almanac

This is a web page for watching and hearing a rack of dishes dry. Six dishes drip from seven until
midnight, each more slowly as it empties, so now and then two of them fall into rhythm. You can go to
any moment of the evening, rearrange the dishes, and see what that does to the rest of it.

## Running it

The page is HTML and SVG, written in Stet. Run these commands from the top of the project.

    stet run --watch    # serves the page at http://127.0.0.1:8080
    stet test           # runs the tests, some of them in Chromium
    stet prove          # proves the claims

## Finding a rhythm

Under the picture is a timeline with a ribbon for each dish, and two ribbons braid wherever their
dishes are in rhythm. Beside the picture, a card says what's happening now, and tonight's list has all
of the evening's *sights*. Those are its rhythms, the *eclipses* at which all six drips land at once,
the ladle's *pours*, each dish's last drip and your own changes.

1. Open <http://127.0.0.1:8080/#7390000-18000000>. The evening is paused at 9:03:10, and the card says
   "Colander and saucer" and "three against two, until 9:12".
2. Click the 9:02 row of the list to watch that rhythm from its start, and click **Listen** to hear it.
3. Open the same address again, and click the curved arrow on the plate's right twice. The plate now
   drips into the ladle.
4. Scroll down the list to "The ladle tips" at 10:06, and click it to watch the pour.

Press **?** on the page for its help and its keys.

## What's proved, and what's only tested

It's proved that a moment is identical however you reach it, that every drop is accounted for, that
the rhythms that are found really occur, and that a wish's offers are true. The proofs hold for every
way of arranging the rack, from seven until midnight, and `stet prove --list-claims` prints them.

It's also proved that no arrangement or link can hang or crash the rules. That covers reading a link,
working out an evening, looking up a moment, finding its rhythms, sights and plinks, weighing a change
against a wish, and working out the plan that's left when a change is rubbed out.

The proofs cover what the rules work out. It's only tested that the page hands them the right plan,
rhythms and times, and then draws, lists and plays what they say. That includes how wide a ribbon is,
where a braid, a splash or a stream is drawn, which plinks are hushed, and whether one sounds like the
tray or a dish. It's only tested that the rest of the page doesn't crash, and its sums and indexes are
checked at run time. Numbers such as 400 ms and three minutes are only tested too, since the proofs
take them from the code.

Stet's pages are experimental, and this one has only been tried in Chromium. The tests check which
plinks are played and when, but nobody has listened to them.

## The rules in full

You don't need these to use the page. **A rule that begins with "Proved" is proved, and all the others
are only tested.**

### The water

- **Proved: A moment is identical however you reach it.** The water and the drops at any time are those
  that you'd get by sitting through every millisecond since seven. A change to the rack leaves them as
  they were at every earlier time.
- **Proved: Every drop is accounted for.** Those on the dishes, in the tray and evaporated always add up
  to 33,300. A falling drop counts as its dish's until it lands.
- **Proved: Each drop or pour that lets go lands exactly once,** 400 ms later, unless midnight comes
  first. Nothing else lands. From a dish that leans on the top shelf, it lands on the dish that's
  beneath that side by then, if there is one. Otherwise it lands in the tray. Water moves in no other
  way, except by drying in a draft.
- **Proved: A full ladle tips in place of its next drip.**
- **Proved: A wet dish drips.** One that holds 350 drops or more is always growing a drop, which lets go
  within 45 seconds, unless midnight comes first.
- **Proved: Each new drop's pace comes from its dish's water, its tilt and the time since the latest
  pour.** It's never quicker for the dish being emptier or flatter, or the pour longer ago.
- A dish really does slow as it empties or is laid flatter.
- A level ladle pours into the tray, and its stream is drawn in front of any dish beneath it.
- A pour hurries the drips and wakes a dish that has stopped, unless that dish is too dry. The card says
  that it "wakes the whole rack" even then.
- A drop that lets go sends a shiver along the wire, which can shake loose another that's nearly ready.
  Nothing else makes a drop let go early. That's why rhythms last for minutes, and why tilting one dish
  changes every dish's future.

### The sights

- **Proved: The rhythms that are found are just those that occur in the drips.** In a rhythm, two dishes
  land on the same millisecond at each bar line, for at least eight bars and three minutes. In each bar
  they drip just as many times as one of the seven meters says, with every gap within an eighth of an
  even beat. Every such stretch is found, from its first bar to its last.
- **Proved: Tonight's list has just the sights that occur,** in order. It has every rhythm, change, pour
  and eclipse, and the last drip of each dish that stops over 45.4 seconds before midnight. At an
  eclipse, all six drips land on the same millisecond.
- **Proved: Each drip has one plink.** There are no others, and just the pours have a pour's noise.
- There are rhythms and eclipses to find. No rhythm is marked twice, and no sight is listed twice.

### The timeline

- **Proved: Scrubbing reaches the moment that's asked for.** Zooming never changes the moment, and it's
  always in view.
- **Proved: No braid lies over another while both rhythms play.** Every rhythm is given a braid, in one
  of the five gaps between the ribbons. Two that play at once in the same gap get different rows of it.
- **Proved: Every other sight in view is given a doodle,** or shares one with a sight of its kind.
- You drag along the ribbons to choose a moment, or turn the wheel sideways over them. **Hurry** runs the
  evening at 240 times the speed, in silence.
- You zoom with the slider, the wheel or a pinch. The last of the zoom closes in on one drop of the
  chosen dish, in slow motion.
- A braid is drawn within its row. When more than five rhythms play at once, some braids share a gap,
  and just those are drawn finer, for their whole length. The timeline's height never changes.
- Sights share a doodle only when they're within 20 pixels. Doodles of different kinds step aside for
  each other, with a tether to their own time, and shrink to as little as half size when there are many.
  There's room for one in each 19 pixels, which is 18 in a window 390 wide and 65 at 1,280. Past that
  they overlap, with the eclipses on top.

### The card and the pick

Going to a rhythm from the list, by N or by "Take me there" makes it the *pick*.

- **Proved: The card is only ever headed by a sight that's on.** Nothing but an eclipse or a pour takes it
  from a pick that's playing.
- **Proved: The next sight is the soonest that's still ahead,** for N and the card's "Take me there". If
  several begin together, it's just one of them.
- A rhythm is on while it plays. Any other sight is on for four seconds on either side, and you're taken
  four seconds early to an eclipse, a pour or a last drip.
- With no pick, the card shows the newest rhythm. The braid that the card names is ringed. So is its row
  of the list, which scrolls to keep it in view.
- The pick ends for good when the moment leaves that rhythm, you go to another sight, or the evening on
  show changes in any way. It changes no count or plink.

### Changing the rack

You drag a dish to another peg, or tilt it with the curved arrows. Your changes make up the *plan*.

- **Proved: No two dishes share a peg.** Moving or tilting one changes no other, except the one that it
  swaps with.
- **Proved: Tilting or moving never unmarks a rhythm that had already earned its mark.** One that had
  played eight bars and three minutes before the change stays marked from the same first bar, and
  earlier eclipses and pours stay too.
- Other marks in the past may be redrawn, since they describe the evening as it now stands. A rhythm
  that's cut short goes unmarked, and a woken dish's last drip goes.
- A change holds from the moment on show, and rubs out any later ones. Undo takes it back, and Redo makes
  it again. Undo reaches back only to when the page was opened.

### Rubbing out one change

Each change's row in the list has an eraser, which takes away all that was done at that moment.

- **Proved: Rubbing out a change leaves the past alone, and one Undo brings back the very plan.** The
  change goes, and the rack, the water and the drops are as they were at every earlier time. That the
  earlier marks stay isn't proved.
- **Proved: The later changes still do what they did,** at their own moments. Each takes the dishes that
  it moved to the same pegs, and those that it tilted to the same tilts. A swap counts as moving both.
  It affects no other dish, except that one in the way goes to a peg that a moved dish has left. A
  change with nothing left to do goes too.
- A dish in the way changes places with the moved one as it would by hand, even if that puts it where
  the rubbed-out change had.
- Each eraser rubs out its own row's change, and changes that are a millisecond apart have a row each.
  The page says so if a later change went too.
- The moment, the zoom and the chosen dish stay, and so does playing or being paused. The focus goes to
  the row that now comes next in the evening, or else to the last.

### Wishing

Under **a wish**, you ask for an eclipse, a pour, or two different dishes in one meter or in any. The
almanac then searches the single tilts and moves at that moment, and offers those that bring it.

- **Proved: An offer never lies, and none is missing.** A finished search offers just the changes that
  bring the wished sight after the wish's moment, a minute or more before any that's coming. Each offer's
  sight, gains, losses and count of later changes are those of making that change by hand. The soonest
  goes first, and then the fewest lost. Any change to the plan clears the offers.
- Asking pauses the evening. Either of a rhythm's two dishes may be the quicker.
- Gains and losses count the whole evening's rhythms, eclipses and pours. A sight is the same one if it
  begins on the same millisecond, with the same two dishes and meter.
- Offers that are still tied go by dish, then tilts before moves, and then left to right.
- The page tries all 69 changes, three at a time in workers, which takes two to four seconds on four
  cores. If no worker can be loaded, it does the work itself between frames.
- Offers appear as they're found, and can be chosen at once. A search that you stop keeps those, and says
  that there may be others. A new wish clears the search.
- When a search ends or is stopped, its first offer is brought into view, unless you've chosen an offer
  meanwhile, or scrolled the wish's tab or the page while that tab was open. If another tab is open when
  it ends, that waits until you come back.
- Scrolling that you did before asking isn't meant to count, but **there's one known limit.** In a short
  window, such as 1366 by 650 or 1536 by 730, scroll the wish's tab only part of the way back, and click
  "Wish" again with the mouse. The first offer can then stay cut off. It comes into view if the tab was
  at its top.

### Previewing

Choosing an offer previews its evening.

- **Proved: Wishing and previewing change nothing of the plan, Undo or Redo.** During a preview, moving,
  tilting, Undo, Redo, rubbing out and wishing change nothing at all.
- **Proved: A preview's list has all of its own sights and the lost ones,** in order, and just the gained
  ones are new.
- **Proved: Keeping an offer leaves the very plan that was previewed.**
- Lost sights are struck through. The wish's own "Take me there" is off, since it leads into your own
  evening.
- **Keep it**, or K, makes the change at the wish's moment, as one step of Undo. The moment and the pick
  stay.
- **Never mind**, or Escape, goes back to the offers, paused at the wish's moment and zoom, with no pick.
  If the help or a tooltip is open, Escape closes that first.
- Opening another link ends the preview too, even one that's too smudged to read.

### The address

- The address holds your changes, and the moment, zoom, dish and pick that you last chose or paused at.
  A reload or a copied link shows the same moment, card and close-up.
- In a preview, the address goes on holding your own plan, but a copied link holds the previewed one.
  Neither holds the wish.
- A link that names no dish opens on the plate, and one whose pick isn't playing at its moment opens with
  no pick. Unless each change is later than the one before, a link is too smudged to read.

### Presses, swipes and the focus

- A double click or tap on an eraser or a doodle does just what one does. A press is the second of a
  double if it comes within three quarters of a second and 30 pixels of a click or tap on either, and
  it's ignored wherever it lands. The same goes for a tap on a row of the list, which then scrolls. The
  tilt arrows count every click, and a key is never the second of a double.
- A swipe up or down scrolls the page and does nothing else, unless it starts on a dish in the picture,
  which it drags. A preview's dishes can't be dragged, so there it scrolls from those too.
- A list that you've scrolled by finger stays there until the evening moves on to another row.
- A finger or a pen sets a slider or scrubs the timeline with a tap, or once it has gone 16 pixels along,
  and further along than up or down. The right mouse button neither scrubs nor chooses a dish.
- Two fingers anywhere on the timeline zoom it, even on a doodle or a dish's name, and leave the moment,
  the pick and the chosen dish alone.
- You choose a dish by pressing or dragging it, by its name on the timeline, by Enter, ← or → while it has
  the focus, or by a link. The focus alone never chooses one.
- In a close-up, Tab passes over the dishes that are out of the picture. If you zoom past the one that
  has the focus, the whole picture is ringed instead.

## The code

The code is in site/src/, and each file's tests lie beside it.

- rules/ works out the evening, and has no vars or views. Its planner.stet holds the plan, its history,
  the search and the preview as one value, so that its claims cover every way of changing them.
- rules/proofs/ is only for the proofs. There watching.stet says what a moment means, laws.stet what has
  to happen in each millisecond, soundness.stet why a dish always holds the water that's landing,
  rhythm.stet why the search for rhythms misses nothing, and earned.stet why a change keeps the marks
  that were earned.
- state/ has the page's vars, and hand/ tells what a press means.
- scene/, timeline/, panel/ and sound/ have what you see and hear.
- visits/ has the steps that the page's tests share, and rules/plans.tests has their common links.

The page uses Stet's look, icons, tabs, dialog, toasts, tooltips, shortcuts, data_table, gestures and
undo. It leaves out some parts that might seem to fit.

- extra/zoomable enlarges a picture both ways, whereas the timeline zooms only in time and is redrawn as
  it does.
- extra/sortable orders the rows of a list, whereas the dishes swap pegs in a drawing and leave gaps.
- A wish's choices are a few plain words each, which need neither widgets/combobox's typing nor
  widgets/menus' markup, so they're the browser's own selects.
- gestures.Taps knows a double only once it has lifted, and by then a mouse has scrubbed.
