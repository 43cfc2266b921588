import test_tabs { open_tab, wait }
import ../rules/plans { unchanged_link }
import ../visits/asking { ask_for, finish_search, offers_of, outlook_of }
import ../visits/opening { open_link, scrub }
import ../visits/reading { clock_of }

with test_tabs

test "a pour has six offers, though the evening is scrubbed and played during the search" {
  set_time_limit(240s)
  tab = open_link(unchanged_link)
  ask_for(tab, "a pour")
  wait(50ms)
  scrub(tab, 14_400)
  tab.click("Play")
  tab.click("tonight")
  tab.click("a wish")
  expect clock_of(tab) == "11:00:00" and tab.is_visible("Stop")
  finish_search(tab)
  scrub(tab, 600)
  expect outlook_of(tab)
    == ["At 9:03:10 you wished for a pour.", "None is coming.", "6 offers to bring it:"]
  expect offers_of(tab) == [
    "Tilt the plate 3 right The ladle tips at 9:43 gains 15 sights, loses 12",
    "Move the ladle to the bottom shelf, peg 1 The ladle tips at 9:52 gains 9 sights, loses 13",
    "Tilt the plate 2 right The ladle tips at 9:53 gains 7 sights, loses 13",
    "Tilt the plate 1 right The ladle tips at 10:06 gains 15 sights, loses 12",
    "Move the ladle to the bottom shelf, peg 4 The ladle tips at 10:06 gains 15 sights, loses 12",
    "Swap the saucer and the plate The ladle tips at 11:02 gains 18 sights, loses 12",
  ]
  expect not tab.is_visible("Stop") and tab.is_disabled("Undo")
}

test "asking pauses the evening, and says when the sight is coming already" {
  set_time_limit(120s)
  tab = open_tab("/")
  ask_for(tab, "an eclipse")
  expect tab.is_visible("Play")
  expect outlook_of(tab) == ["At 9:03:10 you wished for an eclipse.", "One is coming at 9:29."]
  tab.click("Take me there")
  expect clock_of(tab).starts_with("9:29") and tab.is_visible("in 4…")
}

test "a search shows how far it has got, can be stopped, and can be asked for again" {
  set_time_limit(120s)
  tab = open_link(unchanged_link)
  ask_for(tab, "a pour")
  expect tab.is_visible("Tried 0 of 69")
  wait(25ms)
  expect tab.is_visible("Tried 6 of 69")
  tab.click("Stop")
  wait(1s)
  expect outlook_of(tab)[2] == "Stopped at 6 of 69 changes, with 0 offers. There may be more."
  for _ in 0..2 {
    tab.click("Wish")
    expect tab.is_visible("Tried 0 of 69")
    wait(15ms)
    expect tab.is_visible("Tried 3 of 69")
  }
}

test "a rhythm needs two different dishes, and the page says plainly when there's no offer" {
  set_time_limit(240s)
  tab = open_link(unchanged_link)
  tab.click("a wish")
  tab.type("I wish for", "a rhythm")
  tab.type("The other dish", "colander")
  expect tab.is_disabled("Wish") and tab.is_visible("A rhythm takes two different dishes.")
  tab.type("The other dish", "ladle")
  tab.click("Wish")
  wait(100ms)
  expect outlook_of(tab)[0] == "At 9:03:10 you wished for the colander and the ladle, in any meter."
  expect offers_of(tab).size > 0

  // This wish takes the place of one whose trials are still out.
  tab.type("Meter", "in step")
  tab.click("Wish")
  finish_search(tab)
  expect offers_of(tab).is_empty()
    and outlook_of(tab) == [
      "At 9:03:10 you wished for the colander and the ladle, in step.",
      "None is coming.",
      "No offer: no single change brings it.",
    ]
}

test "a change to the plan clears a search for good, even in the middle" {
  set_time_limit(120s)
  tab = open_link(unchanged_link)
  ask_for(tab, "a pour")
  wait(15ms)
  expect outlook_of(tab).size == 2
  tab.click("Tilt the plate right")
  tab.click("Undo")
  wait(1s)
  expect outlook_of(tab).is_empty() and offers_of(tab).is_empty() and not tab.is_visible("Stop")
}
