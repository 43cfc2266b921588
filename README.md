# The Dish Rack Almanac

Six dishes drip from seven until midnight, each more slowly as it empties. Their ribbons braid
wherever two fall into rhythm, and an eclipse is doodled in wherever all six land at once.

It's a web page of HTML and SVG, written in Stet. Stet's pages are experimental, and this one has
only been tried in Chromium.

    stet run --watch    # serves it at http://127.0.0.1:8080
    stet test
    stet prove

## Using it

- **Drag along the ribbons** to choose a moment, or pick one from tonight's list. **Listen** turns
  on the plinks, and **Hurry** runs the evening at 240 times the speed, in silence.
- **Zoom** with the slider, the wheel or a pinch. The last of the zoom closes in on one drop of the
  chosen dish, in slow motion.
- **Drag a dish** to another peg, or **tilt** it with the curved arrows. A steeper dish drips faster,
  and one on the top shelf feeds whatever it leans toward. Try the plate over the ladle.
- A change holds from the moment on show, and rubs out any later ones. Undo takes it back.
- The address holds your changes and the moment, to reload or share. **?** lists the keys.

A drop that lets go sends a shiver along the wire, which can shake loose another that's nearly
ready. That's why rhythms last for minutes, and why tilting one dish changes every dish's future.

## The rules that it keeps

The rules are in site/src/rules/, which has no vars or views. These are **proved** for every way of
arranging the rack, supposing that the code returns. That it doesn't panic or hang is only tested.

- **A moment is identical however you reach it.** The water and the drops that are looked up for a
  time are those that you'd get by sitting through every millisecond since seven. A change to the
  rack leaves them as they were at every earlier time.
- **Every drop is accounted for.** Those on the dishes, in the tray and evaporated always add up to
  33,300. A falling drop counts as its dish's until it lands.
- **Every rhythm that's found really occurs in the drips.** Its two dishes land on the same
  millisecond at each bar line, for at least eight bars and three minutes. In each bar they drip just
  as many times as it says, with every gap within an eighth of an even beat. The lists of drips that
  it's found in have none missing and none made up.
- At every eclipse that's found, all six drips land on the same millisecond.
- No two dishes share a peg, and zooming never changes the moment.

These are **only tested**:

- That dishes slow as they empty, that water goes to the right place, and that a fed ladle tips and
  wakes the rack.
- That rhythms and eclipses are found at all.
- That the page draws, lists and plays what the rules say, and that a link reads back.
- The pointer, the fingers and the keys.

Tests check which plinks are played and when, but nobody has listened to them. Briefer rhythms
aren't marked, so a change that cuts one short can remove the start of its braid from the past,
though those drips stay as they were.

## The code

Beside rules/, site/src/ has state/ for the vars, and scene/, timeline/, panel/ and sound/ for what
you see and hear.

It uses Stet's look, icons, tabs, dialog, toasts, tooltips, shortcuts, data_table, gestures and undo.
It leaves out two parts that might seem to fit. extra/zoomable enlarges a picture both ways, whereas
the timeline zooms only in time and is redrawn as it does. extra/sortable orders the rows of a list,
whereas the dishes swap pegs in a drawing and leave gaps.
