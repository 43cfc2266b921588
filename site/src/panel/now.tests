import test_tabs { BrowserTab, css, wait }
import ../rules/almanac { Entry }
import ../rules/plans { eight_braids_link, plan_in }
import ../visits/opening { open_at, open_link, pick_row, scrub }
import ../visits/reading { card_of, clock_of }

with test_tabs

test "a rhythm is named, and its bar has a dot for each drip and for the next bar's first" {
  tab = open_at(7_500)
  expect tab.texts(css(".now h2, .now p"))
    == ["Colander and saucer", "three against two, until 9:12"]
  expect tab.count(css(".bar .pen-colander circle")) == 4
  expect tab.count(css(".bar .pen-saucer circle")) == 3
}

test "in a lull the page offers the next sight, if there is one" {
  tab = open_at(8_700)
  expect tab.is_visible("Next, at 9:29: an eclipse.")
  tab.click("Take me there")
  expect clock_of(tab).starts_with("9:29") and tab.is_visible("in 4…")
  scrub(tab, 17_990)
  expect tab.is_visible("Nothing more is foretold tonight.")
}

// With the mug tilted hard left, a rhythm begins at the eclipse at 9,103,914 ms.
test "the next sight is an eclipse's countdown, even if a rhythm begins at that eclipse" {
  tab = open_link("9098000-60000-0.123478145023")
  tab.press("n")
  expect tab.texts(css(".now h2, .countdown")) == ["An eclipse", "in 4…"]
}

test "a pour is said to wake the whole rack, though a dish is too dry to wake" {
  tab = open_link("11819764-60000-0.123478143423-3000000.123478143443")
  expect card_of(tab)[..2] == ["The ladle tips", "and wakes the whole rack"]
  expect tab.texts(css("#tonight li")).has("9:23 The mug’s last drip and it nods off")
  tab.click("every drop")
  expect tab.texts(css(".ledger tbody tr")).has("Mug just damp 23")
}

test "the card keeps the rhythm that was picked, though a newer one begins" {
  tab = open_at(7_200)
  pick_row(tab, "7:00 Teapot and plate")
  wait(8.5s)
  expect clock_of(tab) == "7:00:10"
  expect card_of(tab) == ["Teapot and plate", "in step, until 7:09"]
}

test "a pick lasts through a scrub inside its rhythm, and scrubbing back doesn't restore it" {
  tab = open_at(0)
  pick_row(tab, "9:12 Saucer and teapot")
  tab.click("Pause")
  scrub(tab, 8_100)
  expect card_of(tab) == ["Saucer and teapot", "two against one, until 9:16"]
  scrub(tab, 8_220)
  scrub(tab, 8_100)
  expect card_of(tab) == ["Plate and teapot", "five against two, until 9:17"]
  expect card_of(open_link("8100000-60000")) == card_of(tab)
}

// Under `eight_braids_link`, these rows and seconds are the crowd round the eclipse at 9:11:08.
type CrowdedRow = Int where 6 <= it <= 17
type CrowdedSecond = Int where 7_800 <= it <= 8_200
type Nudge = Int where -3 <= it <= 9
type Step = pick(CrowdedRow) | next | scrub(CrowdedSecond) | nudge(Nudge) | zoom | choose

// A constant is worked out once, and not for each of the test's 200 runs.
const crowded_entries = almanac.foretell(plan_in(eight_braids_link))

fn card_for(entries: [Entry], visited: Entry?, time: Int) -> Text {
  on = entries.filter(entry => entry.is_on_at(time))
  rhythms = on.filter(entry => entry.sight is :rhythm(_))
  shown = on.first_where(entry => entry.sight is :eclipse | :pour)
    else rhythms.first_where(entry => entry == visited)
    else rhythms.last()
    else return "Each in its own time"
  words.headline(shown.sight)
}

// The slider moves nothing if it's at that second already.
fn slide(tab: BrowserTab, edit time: Int, seconds: Int) {
  scrub(tab, seconds)
  if seconds != time / 1_000 { time = seconds * 1_000 }
}

// Finding a control by its label takes longer than the step itself, so this finds them by CSS.
test "after any steps, the card shows an eclipse, or else the pick, or else the newest rhythm" (
  first: CrowdedRow,
  steps: [Step; 8],
) {
  set_time_limit(120s)
  tab = open_link(eight_braids_link)
  var time = 7_980_000, visited: Entry? = none
  for step in [Step.pick(first), Step.nudge(6)] + steps[..] {
    match step {
      :pick(row) => {
        tab.click(css("#tonight li:nth-child({row + 1}) button"))
        (time, visited) = (crowded_entries[row].arrival(), some(crowded_entries[row]))
      }
      :next => {
        tab.press("n")
        next =
          almanac.next_after(crowded_entries, time) else panic("there are more sights than steps")
        (time, visited) = (next.arrival(), some(next))
      }
      :scrub(seconds) => slide(tab, edit time, seconds)
      :nudge(seconds) => slide(tab, edit time, time / 1_000 + seconds)
      :zoom => tab.press("o")
      :choose => tab.click(css(".name.pen-mug"))
    }

    if step is :pick(_) | :next { tab.click(css(".play", text: "Pause")) }
    if visited is some(entry) and not entry.is_on_at(time) { visited = none }
    expect card_of(tab)[0] == card_for(crowded_entries, visited, time)
  }
}

// Changes at eleven leave the rhythms at 9:15 as they are.
test "however the plan changes, the pick ends, and changing it back doesn't restore it" {
  set_time_limit(120s)
  (change, back) = each(
    ("Tilt the plate left", "Undo"),
    ("Rub out my changes", "Undo"),
    ("Redo", "Undo"),
    ("Undo", "Redo"),
  )
  tab = open_at(14_400)
  for label in ["Tilt the plate right", "Tilt the plate right", "Undo"] { tab.click(label) }
  pick_row(tab, "9:12 Saucer and teapot")
  scrub(tab, 8_100)
  expect card_of(tab)[0] == "Saucer and teapot"
  tab.click(change)
  expect card_of(tab)[0] != "Saucer and teapot"
  tab.click(back)
  expect card_of(tab)[0] == "Plate and teapot"
}

test "Take me there picks a rhythm, which outlasts whatever leaves the plan as it was" {
  tab = open_at(0)
  tab.click("Take me there")
  scrub(tab, 10)
  tab.press("ctrl+z")
  tab.press("ctrl+shift+z")
  tab.click(css("#grip-mug"))
  expect card_of(tab)[0] == "Teapot and plate"
}

// The teapot and the plate fall out of step at 541,512 ms.
test "a pick ends when the evening plays past it" {
  tab = open_at(0)
  tab.press("n")
  scrub(tab, 541)
  wait(1s)
  scrub(tab, 10)
  expect card_of(tab)[0] == "Colander and saucer"
}
