import test_tabs { css, wait }
import ../rules/clock
import ../rules/plans { unchanged_link }
import ../visits/asking { ask_for, preview_offer }
import ../visits/opening { open_at, open_link, pick_row, scrub }
import ../visits/reading { card_of }
import ./score { Plink }

type FakeSpeaker { works: Bool = true }

FakeSpeaker is Speaker {
  fn switch_on(self) -> Bool { @works }
  fn play(self, _plink: Plink, _delay_seconds: F64) {}
}

fn heard() -> List<Text> {
  Speaker.play.calls
    .map(call => "{call.args.plink.at} {call.args.plink.dish.name} {call.args.plink.noise.name}")
    .sorted()
}

// Left alone, the plate's drop would land at 1,900 ms and the colander's second at 2,096. The
// teapot and the saucer shake them loose early.
test "each drip is heard once, even across a pause" with test_tabs, Speaker = FakeSpeaker {} {
  tab = open_at(0)
  tab.click("Listen")
  for _ in 0..2 {
    tab.click("Play")
    wait(1.3s)
    tab.click("Pause")
  }

  expect heard() == [
    "1248 colander in_tray",
    "1863 plate in_tray",
    "1863 teapot on_dish",
    "2085 colander in_tray",
    "2085 saucer in_tray",
  ]
}

test "nothing is heard while scrubbing or hurrying, or once the sound is off"
    with test_tabs, Speaker = FakeSpeaker {} {
  tab = open_at(0)
  tab.click("Listen")
  scrub(tab, 60)
  tab.click("Hurry")
  wait(1s)
  tab.click("Listen")
  tab.click("Hurry")
  wait(3s)
  expect heard().is_empty()
}

test "a browser without sound says so" with test_tabs, Speaker = FakeSpeaker { works: false } {
  tab = open_at(0)
  tab.click("Listen")
  expect tab.is_visible("This browser can’t play the plinks.")
  expect tab.attribute("Listen", "aria-pressed") == "false"
}

test "the browser's own speaker accepts the plinks" with test_tabs {
  tab = open_at(1)
  tab.click("Listen")
  tab.click("Play")
  wait(2s)
  expect tab.attribute("Listen", "aria-pressed") == "true"
}

// Frames are 50 ms apart here, so the drip at 1,248 ms is 48 ms into its frame.
test "a plink is timed more finely than the frames" with test_tabs, Speaker = FakeSpeaker {} {
  tab = open_at(0)
  tab.click("Listen")
  tab.click("Play")
  wait(1.5s)
  expect Speaker.play.calls[0].args.delay_seconds.is_near(lead_seconds + 0.048, 0.0015)
}

// Three rhythms are playing at 9:15, and the mug and the ladle are in none of them.
test "a pick changes no plink and no count" with test_tabs, Speaker = FakeSpeaker {} {
  var ledgers = List<List<Text>>()
  tab = open_at(0)
  tab.click("Listen")
  for row in ["7:20 Saucer and teapot", "9:12 Saucer and teapot"] {
    tab.click("tonight")
    pick_row(tab, row)
    tab.click("Pause")
    scrub(tab, 8_100)
    tab.click("Play")
    wait(8s)
    tab.click("Pause")
    tab.click("every drop")
    ledgers.push(tab.texts(css(".ledger tr")))
  }

  plinks = Speaker.play.calls.map(call => call.args.plink)
  expect plinks.any(plink => plink.is_hushed) and card_of(tab)[0] == "Saucer and teapot"
  expect plinks[..plinks.size / 2] == plinks[plinks.size / 2..] and ledgers[0] == ledgers[1]
}

test "a preview's plinks are those of its own evening" with test_tabs, Speaker = FakeSpeaker {} {
  set_time_limit(240s)
  tab = open_link(unchanged_link)
  ask_for(tab, "an eclipse")
  preview_offer(tab, "Tilt the teapot 1 right")
  tab.click("Stop")
  tab.click("Listen")
  wait(4.2s)

  // All six land at 9:19, when the unchanged rack has no eclipse.
  last = Speaker.play.calls.last()?.args.plink.at else panic("nothing was heard")
  expect clock.to_the_minute(last) == "9:19"
  expect Speaker.play.calls.count(call => call.args.plink.at == last) == 6
}
