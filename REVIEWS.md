# Reviews

## 2027-01-08, of 19b9b5b

I found two bugs, both in how the page handles input, and none in the water, the rhythms or the offers.

### What I tried

All of it was in the built page, in Chromium, by mouse, keyboard and emulated touch. I didn't listen
to the plinks, or try a real phone or another browser.

- A separate model of the evening agreed with the list and the ledger on 120 random plans, and with
  the offers for three wishes. On each plan, a rub-out kept the ticket's rules and one Undo took it back.
- The addresses of the ticket's cases 1 to 6, and its case 8 in seven windows from 320 to 1,920 wide.
- About 850 random steps, which gave no panic and no stuck clock. Some 40 links copied on the way
  opened on the same clock, card and picture.
- Smudged links, replacing a plan by a link and undoing that, a stopped search, and no worker.
- A link of 2,000 changes. It opens in 2 seconds, rubs one out in 1, and answers a wish in 5.

### Bugs

**1. A double click on an eraser rubs out the next change too.**

- Input: open `#7390000-18000000-7390000.123478145443-7395000.123678145443`, which tilts the plate and
  moves the mug five seconds later. Double-click the first eraser, or double-tap it on a phone.
- Right: `7395000.123678145423` is left, as after one click. Only the tilt was aimed at, and the ticket
  says that later changes stay. Where the next row isn't a change, a double click does just what one
  click does.
- Seen: the address is `#7390000-18000000`. The mug's move has gone too, with no message, and it takes
  two Undos to get the plan back. Such rows are common, since any two changes made a moment apart while
  the evening plays give them. On those it happened with 80, 150 and 250 ms between the clicks.

**2. A second wish can end with its first offer out of view.**

- Input: at `#7390000-18000000`, in a window of 1366 by 650, wish for the colander and the ladle in any
  meter, and let the search end. Scroll the wish's tab up by 40 to 60 pixels, which is just enough to
  reach "Wish". Press it, with the same wish or another, and touch nothing until the search ends.
- Right: the first offer is wholly in view, as README.md and the ticket say, since nothing was scrolled
  or chosen during the search.
- Seen: the tab stays where it was. After 60 pixels it ends on "3 offers to bring it:", with only 16 of
  the first offer's 74 pixels showing. After 70 or 100 pixels it works.
- Likewise, wish for the colander and the mug, scroll 400 pixels down the offers, and press Enter, as
  the focus is still on "Wish". The search ends with the first offer 320 pixels above the tab's top.

### For the owner to decide

1. **Should a dish that's in the way end up where only the rubbed-out change had put it?**
   `#7390000-18000000-3600000.143278145423-7200000.143728145423` swaps the saucer and the mug at 8:00,
   and the mug and the plate at 9:00. Rub out the 8:00 change. The saucer now goes to the bottom shelf's
   peg 3 at 9:00, so from then on the rack is just as if nothing had been rubbed out. It had to make way
   for the plate, but the page doesn't say so, and three other pegs were free.
2. **Should tilts that are made a moment apart be one change?** Follow the page's hint while it plays,
   and click the plate's right arrow twice. That gives two rows and erasers with the same words. Rubbing
   out the first leaves the plate over the ladle, and rubbing out the second leaves it level. Neither
   puts it back, and no row says what its change did.
3. **Should the card say "wakes the whole rack" when a dish is too dry to wake?** It does at
   `#11819764-60000-0.123478143423-3000000.123478143443`, where the mug has 23 drops, and never drips
   again after 9:23.
4. **Should N stop at each of several rhythms that begin together?** From
   `#7800000-1800000-4195000.137428125423`, it reaches one of the six that begin at 9:11, and skips the
   other five. The list reaches them all.
