// The almanac itself: a list of the evening's sights, each of which can be visited.
import page
import ../rules/almanac { Entry }
import ../rules/clock
import ../rules/words
import ../state/arranging
import ../state/moment
import ../timeline/doodles { Doodle }

const row_height = 42

pub view Tonight() {
  var is_pointed_at = false
  var was_tabbed_to = false
  live current =
    arranging.entries.find_where(entry => entry.is_on_at(moment.time) or entry.at > moment.time)
  live carded = arranging.entries.find_where(entry => entry == moment.headliner)

  // This scrolls just the list. Scrolling a row into view would move the whole page on a phone.
  task follow_the_evening {
    run while not @is_pointed_at
    restart on @current, @carded

    // A row that was clicked keeps the focus too, but that shouldn't hold the list still.
    if @was_tabbed_to and page.exists("#tonight :focus") { return }
    var top = max((@current else arranging.entries.size) - 1, 0)

    // The shortest list has room for three rows, and the card's has to be one of them.
    if @carded is some(carded) { top = max(top, carded - 2) }
    Window.scroll("tonight", 0, top * row_height)
  }

  <ol
    id="tonight"
    on.pointerenter={@is_pointed_at = true}
    on.pointerleave={@is_pointed_at = false}
    on.focusin={@was_tabbed_to = page.exists("#tonight :focus-visible")}
  >
    for at, entry in arranging.entries key at { <Row entry={entry}/> }
  </ol>
}

view Row(entry: Entry) {
  live is_carded = entry == moment.headliner

  <li>
    <button
      class="plain"
      style.height="{row_height}px"
      class.carded={@is_carded}
      aria-current={entry.is_on_at(moment.time)}
      aria-description={if @is_carded { "On the card" } else { none }}
      on.click={moment.visit(entry)}
    >
      <time>"{clock.to_the_minute(entry.at)} "</time>
      <svg class="drawing" viewBox="-19 -19 38 38" aria-hidden="true">
        <Doodle sight={entry.sight}/>
      </svg>
      <span>"{words.headline(entry.sight)} " <small>{words.detail(entry.sight)}</small></span>
    </button>
  </li>
}
