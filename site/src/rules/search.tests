import ./clock
import ./dish { Dish }
import ./link
import ./plan { Plan }
import ./plans { unchanged_link }
import ./rhythm { Meter }
import ./wish { Pairing, Wish }
import ./words

fn finished(question: Question) -> Search {
  var search = Search(question)

  // Backward, so that the order of the offers owes nothing to the order of the trials.
  for tweak in search.untried.reversed() { search.note(Trial(question, tweak)) }
  expect search.is_finished()
  search
}

fn wish_at(fragment: Str, wish: Wish) -> Search {
  opened = link.parse(fragment) else panic("the link should read")
  finished(Question(wish, opened.plan, opened.time))
}

fn times(search: Search) -> List<Text> {
  search.offers.map(offer => clock.to_the_minute(offer.brings.at))
}

fn rows(search: Search) -> List<Text> {
  search.offers.map(offer => {
    change = words.instruction(offer.tweak, search.question.rack())
    "{change}: {clock.to_the_minute(offer.brings.at)} +{offer.gained.size} -{offer.lost.size}"
  })
}

fn coming(search: Search) -> Text? {
  search.question.coming().map(it => clock.to_the_minute(it.at))
}

fn pair(one: Dish, other: Dish, meter: Meter?) -> Wish { :rhythm(Pairing { one, other, meter }) }

test "six changes bring a pour" {
  set_time_limit(120s)
  search = wish_at(unchanged_link, :pour)
  expect coming(search) is none
  expect rows(search) == [
    "Tilt the plate 3 right: 9:43 +15 -12",
    "Move the ladle to the bottom shelf, peg 1: 9:52 +9 -13",
    "Tilt the plate 2 right: 9:53 +7 -13",
    "Tilt the plate 1 right: 10:06 +15 -12",
    "Move the ladle to the bottom shelf, peg 4: 10:06 +15 -12",
    "Swap the saucer and the plate: 11:02 +18 -12",
  ]
}

test "eleven changes bring an eclipse before the one at 9:29" {
  set_time_limit(120s)
  search = wish_at(unchanged_link, :eclipse)
  expect coming(search) == "9:29" and search.offers.size == 11
  expect rows(search)[..3] == [
    "Move the teapot to the top shelf, peg 3: 9:09 +14 -12",
    "Swap the teapot and the ladle: 9:09 +14 -12",
    "Move the mug to the top shelf, peg 3: 9:09 +14 -12",
  ]
  expect rows(search)[10].starts_with("Swap the mug and the plate: 9:27")
}

test "one change brings the colander and the teapot three against two, named either way round" {
  set_time_limit(120s)
  wish = each(pair(:colander, :teapot, :three_two), pair(:teapot, :colander, :three_two))
  search = wish_at(unchanged_link, wish)
  expect rows(search) == ["Move the teapot to the bottom shelf, peg 4: 11:36 +20 -12"]
  expect words.headline(search.offers[0].brings.sight) == "Teapot and colander"
}

test "three changes bring the colander and the ladle together, but none in step" {
  set_time_limit(120s)
  expect times(wish_at(unchanged_link, pair(:colander, :ladle, none)))
    == ["10:04", "11:25", "11:48"]
  expect wish_at(unchanged_link, pair(:colander, :ladle, :unison)).offers.is_empty()
}

test "at midnight, no wish has an offer" {
  set_time_limit(120s)
  wish = each(Wish.eclipse, Wish.pour, pair(:colander, :saucer, none))
  expect wish_at("18000000-18000000", wish).offers.is_empty()
}

test "each offer rubs out the later change" {
  set_time_limit(120s)
  search = wish_at("3600000-18000000-7390000.123478145443", :pour)
  expect coming(search) == "10:06"
  expect search.offers.map(offer => offer.rubs_out) == List.filled(8, 1)
  expect rows(search)[0] == "Move the ladle to the bottom shelf, peg 1: 8:15 +30 -23"
  expect search.offers[0].plan == plans.plan_in("0-0-3600000.123470145423")
}

test "a change at the wish's own moment is built on, and isn't a later one" {
  set_time_limit(120s)
  changed = "{unchanged_link}-7390000.123478145443"
  pours = wish_at(changed, :pour)
  expect times(pours) == ["9:43", "9:52", "9:53"] and pours.offers.all(offer => offer.rubs_out == 0)
  back = wish_at(changed, :eclipse).offers.first_where(offer => offer.tweak == :tilt(:plate, -1))
    else panic("no offer")
  expect clock.to_the_minute(back.brings.at) == "9:29" and back.plan == Plan()
}

test "a trial counts only once, and only for its own question" {
  question = Question(:pour, Plan(), 7_390_000)
  var search = Search(question)
  search.note(Trial(Question(:pour, Plan(), 7_000_000), :tilt(:plate, 3)))
  expect search.untried.size == 69 and search.offers.is_empty()
  for _ in 0..2 { search.note(Trial(question, :tilt(:plate, 3))) }
  expect search.untried.size == 68 and search.offers.size == 1
}
