# Reviews

## 2027-01-08, of 19b9b5b

I found two bugs, both in how the page handles input, and none in the water, the rhythms or the offers.

### What I tried

All of it was in the built page, in Chromium, by mouse, keyboard and emulated touch. I didn't listen
to the plinks, or try a real phone or another browser.

- A separate model of the evening agreed with the list and the ledger on 120 random plans, and with
  the offers for three wishes. On each plan, a rub-out kept the ticket's rules and one Undo took it back.
- The addresses of the ticket's cases 1 to 6, and its case 8 in seven windows from 320 to 1,920 wide.
- About 850 random steps, which gave no panic and no stuck clock. Some 40 links copied on the way
  opened on the same clock, card and picture.
- Smudged links, replacing a plan by a link and undoing that, a stopped search, and no worker.
- A link of 2,000 changes. It opens in 2 seconds, rubs one out in 1, and answers a wish in 5.

### Bugs

**1. A double click on an eraser rubs out the next change too.**

- Input: open `#7390000-18000000-7390000.123478145443-7395000.123678145443`, which tilts the plate and
  moves the mug five seconds later. Double-click the first eraser, or double-tap it on a phone.
- Right: `7395000.123678145423` is left, as after one click. Only the tilt was aimed at, and the ticket
  says that later changes stay. Where the next row isn't a change, a double click does just what one
  click does.
- Seen: the address is `#7390000-18000000`. The mug's move has gone too, with no message, and it takes
  two Undos to get the plan back. Such rows are common, since any two changes made a moment apart while
  the evening plays give them. On those it happened with 80, 150 and 250 ms between the clicks.

**2. A second wish can end with its first offer out of view.**

- Input: at `#7390000-18000000`, in a window of 1366 by 650, wish for the colander and the ladle in any
  meter, and let the search end. Scroll the wish's tab up by 40 to 60 pixels, which is just enough to
  reach "Wish". Press it, with the same wish or another, and touch nothing until the search ends.
- Right: the first offer is wholly in view, as README.md and the ticket say, since nothing was scrolled
  or chosen during the search.
- Seen: the tab stays where it was. After 60 pixels it ends on "3 offers to bring it:", with only 16 of
  the first offer's 74 pixels showing. After 70 or 100 pixels it works.
- Likewise, wish for the colander and the mug, scroll 400 pixels down the offers, and press Enter, as
  the focus is still on "Wish". The search ends with the first offer 320 pixels above the tab's top.

### For the owner to decide

1. **Should a dish that's in the way end up where only the rubbed-out change had put it?**
   `#7390000-18000000-3600000.143278145423-7200000.143728145423` swaps the saucer and the mug at 8:00,
   and the mug and the plate at 9:00. Rub out the 8:00 change. The saucer now goes to the bottom shelf's
   peg 3 at 9:00, so from then on the rack is just as if nothing had been rubbed out. It had to make way
   for the plate, but the page doesn't say so, and three other pegs were free.
2. **Should tilts that are made a moment apart be one change?** Follow the page's hint while it plays,
   and click the plate's right arrow twice. That gives two rows and erasers with the same words. Rubbing
   out the first leaves the plate over the ladle, and rubbing out the second leaves it level. Neither
   puts it back, and no row says what its change did.
3. **Should the card say "wakes the whole rack" when a dish is too dry to wake?** It does at
   `#11819764-60000-0.123478143423-3000000.123478143443`, where the mug has 23 drops, and never drips
   again after 9:23.
4. **Should N stop at each of several rhythms that begin together?** From
   `#7800000-1800000-4195000.137428125423`, it reaches one of the six that begin at 9:11, and skips the
   other five. The list reaches them all.

## 2027-01-08, a second review, of 4b53807

The code is the same as in the review above, so its bugs and questions still stand. I found three more
bugs, none of which gives a wrong count or loses a plan.

### What I tried

I looked where the first review didn't, in the built page, in Chromium, by mouse, keyboard and emulated
touch. I didn't check the water or the offers again, or try a real phone or another browser.

- Phones on their side, pinches that start anywhere or with a wobble, dense screens and dark mode.
- The keys, from the selects, the sliders and the help, and after the focused button has gone.
- Drags that are cancelled or let go off the rack, Back and Forward, and leaving the tab and returning.
- 300 changes and 300 Undos, 40 wishes in a burst, and keeping an offer in the middle of a search.
- 270 random plans, with up to 47 eclipses, in windows 360, 1,052 and 1,280 wide. There was no panic,
  every doodle could be clicked at its middle, and the card's row was always in view.
- 20 seconds of the notes that are sent to the speaker. The colander's and the saucer's kept three
  against two. I didn't listen to them.

### Bugs

**1. A pinch with one finger on a doodle or a dish's name moves the moment, and doesn't zoom.**

- Input: on a phone of 390 by 750, open `#8100000-3600000-pick.saucer.teapot.7946681`. Put one finger
  on the eclipse's doodle and one on the middle of the ribbons, and spread them. Or put one on the
  small dishes at the timeline's left and one near its right end, and bring them together.
- Right: the timeline zooms, the clock stays at 9:15:00, and the pick stays. README.md says that a
  pinch zooms, and that zooming never changes the moment. That's what happens if the finger starts 25
  or 30 pixels to the side.
- Seen: the zoom doesn't change. The clock jumps to wherever the other finger is, which was 8:58:36 and
  9:26:36, and the pick ends. Undo doesn't bring either back. It's the same whichever finger lands first.

**2. On a phone that's on its side, the picture fills the screen, and swiping it doesn't scroll.**

- Input: open `#7390000-18000000` with touch, at 844 by 340 or 667 by 330. Swipe up from the title
  until it's gone, which is about 140 pixels. Then swipe up or down on the wall or the window.
- Right: the page scrolls, as it does from the timeline. The clock, Play, the ribbons, the list and the
  wish are all beneath the picture, and the tickets ask that they work on a phone.
- Seen: the page doesn't move either way, and nothing but the picture is in view. The only ways out are
  the 19 pixels at each edge, or turning the phone. It's the same at 844 by 390 and 667 by 375. A swipe
  that starts on a dish can move it to another peg instead, and so rub out the later changes.

**3. Coming back from another tab can change the chosen dish, and the address with it.**

- Input: open `#7390000-18000000`, and click the mug in the picture. Open `#7391000-2000-dish.ladle` in
  the same tab, which shows "A drop on the ladle". Switch to another of the browser's tabs, and back.
- Right: it's still the ladle's close-up, since nothing on the page was touched. README.md says that
  the address holds the dish that you last chose. It does stay if the mug wasn't clicked first.
- Seen: the picture says "A drop on the mug", and the address is `#7391000-2000-dish.mug`.

### For the owner to decide

1. **Should tabbing past the dishes choose them?** At `#7391000-2000-dish.saucer`, nine presses of Tab
   reach Play, and by then the close-up and the address are the ladle's. So someone who tabs on to
   Listen loses the close-up that they were sent.
2. **Should a level ladle pour through the dish beneath it?** At
   `#264415-20000-0.123478145463-260015.123475145463`, its stream is drawn across the mug's mouth and
   down its front. The water goes to the tray, as README.md says, but it looks as if the mug should
   catch it.
3. **Should a double click on a doodle do just what one click does?** At `#7390000-18000000`, 1,280
   wide, the second click on the 8:23 eclipse lands on the timeline, which has zoomed by then. It
   scrubs back four seconds, and the card shows "Teapot and mug" in place of the countdown.
