// Where a wish is made, and its offers are listed.
import ../rules/clock
import ../rules/dish { Dish }
import ../rules/offer { Offer, Question }
import ../rules/rack { Rack }
import ../rules/rhythm { Meter }
import ../rules/search { Search }
import ../rules/wish { Pairing, Wish }
import ../rules/words
import ../state/arranging
import ../state/moment
import ../state/wishing
import ../timeline/doodles { DoodleIcon }
import ./first_offer

pub table Kind | title: Str {
  eclipse      | "an eclipse"
  pour         | "a pour"
  rhythm       | "a rhythm"
}

// These outlast the form, which goes whenever another tab is chosen.
var kind = Kind.eclipse
var one = Dish.colander
var other = Dish.teapot
var meter: Meter? = none

live drafted: Wish? = match @kind {
  :eclipse => :eclipse
  :pour => :pour
  :rhythm if @one == @other => none
  :rhythm => :rhythm(Pairing { one: @one, other: @other, meter: @meter })
}

pub view Wishes() {
  <first_offer.Scroller kind={@kind}/>
  <Form/>
  <div role="status">
    if arranging.search is some(search) { <Outlook search={search}/> }
  </div>
  if arranging.search is some(search) {
    if wishing.is_searching { <Progress search={search}/> }
    <ol id="offers" aria-label="Offers">
      for offer in search.offers key offer.tweak {
        <Row offer={offer} rack={search.question.rack()}/>
      }
    </ol>
  } else {
    <p class="aside">
      "The almanac will try every single tilt and move at this moment, and offer those that bring it."
    </p>
  }
}

view Form() {
  <form id="wish" on.submit={wishing.ask(@drafted else return)}>
    <label>
      "I wish for"
      <select value={edit @kind}>
        for choice in Kind.all { <option value={choice.name}>{choice.title}</option> }
      </select>
    </label>
    if @kind == :rhythm {
      <DishChoice label="One dish" dish={edit @one}/>
      <DishChoice label="The other dish" dish={edit @other}/>
      <select class="meter" aria-label="Meter" value={edit @meter}>
        <option value="">"in any meter"</option>
        for choice in Meter.all { <option value={choice.name}>{choice.words}</option> }
      </select>
    }
    <button class="felt-button" disabled={@drafted is none or arranging.is_previewing}>
      "Wish"
    </button>
  </form>
  if @drafted is none {
    <p class="aside" role="alert">"A rhythm takes two different dishes."</p>
  }
}

view DishChoice(label: Str, edit dish: Dish) {
  <select class="dish pen-{@dish.name}" aria-label={label} value={edit @dish}>
    for choice in Dish.all { <option value={choice.name}>{choice.name}</option> }
  </select>
}

view Outlook(search: Search) {
  live question = search.question
  live whose = if arranging.is_previewing { " in your own evening" } else { "" }

  <p class="asked">
    "At {clock.to_the_second(@question.at)} you wished for {words.wished(@question.wish)}."
  </p>
  <p class="coming">
    if @question.coming() is some(coming) {
      <span>"One is coming at {clock.to_the_minute(coming.at)}{@whose}."</span>
      <button
        class="felt-button small"
        disabled={arranging.is_previewing}
        on.click={moment.visit(coming)}
      >
        "Take me there"
      </button>
    } else {
      <span>"None is coming{@whose}."</span>
    }
  </p>
  if not wishing.is_searching { <p class="verdict">{words.verdict(search)}</p> }
}

view Progress(search: Search) {
  <div id="progress" class="progress">
    <progress aria-label="Changes tried" max={search.size} value={search.tried()}></progress>
    <span>"Tried {search.tried()} of {search.size}"</span>
    <button class="felt-button small" on.click={wishing.stop()}>"Stop"</button>
  </div>
}

pub fn id_of(offer: Offer) -> HtmlName {
  (dish, sort, place) = offer.tweak.rank()
  "offer-{dish}-{sort}-{place}"
}

view Row(offer: Offer, rack: Rack) {
  <li>
    <button
      id={id_of(offer)}
      class="plain"
      aria-current={arranging.preview?.tweak == offer.tweak}
      on.click={wishing.preview(offer)}
    >
      <DoodleIcon sight={offer.brings.sight}/>
      <span>
        <b>"{words.instruction(offer.tweak, rack)} "</b>
        "{words.promise(offer.brings)} "
        <small>{words.cost(offer)}</small>
      </span>
    </button>
  </li>
}
