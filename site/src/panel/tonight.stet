// The almanac itself: a list of the evening's sights, each of which can be visited.
import page
import ../rules/almanac { Entry }
import ../rules/clock
import ../rules/words
import ../state/arranging
import ../state/moment
import ../timeline/doodles { Doodle }

const row_height = 42

pub view Tonight() {
  var is_pointed_at = false
  var was_tabbed_to = false
  live current =
    arranging.entries.find_where(entry => entry.is_on_at(moment.time) or entry.at > moment.time)

  // This scrolls just the list. Scrolling a row into view would move the whole page on a phone.
  task follow_the_evening {
    run while not @is_pointed_at
    restart on @current

    // A row that was clicked keeps the focus too, but that shouldn't hold the list still.
    if @was_tabbed_to and page.exists("#tonight :focus") { return }
    Window.scroll("tonight", 0, max((@current else arranging.entries.size) - 1, 0) * row_height)
  }

  <ol
    id="tonight"
    on.pointerenter={@is_pointed_at = true}
    on.pointerleave={@is_pointed_at = false}
    on.focusin={@was_tabbed_to = page.exists("#tonight :focus-visible")}
  >
    for at, entry in arranging.entries key at { <Row entry={entry}/> }
  </ol>
}

view Row(entry: Entry) {
  <li>
    <button
      class="plain"
      style.height="{row_height}px"
      aria-current={entry.is_on_at(moment.time)}
      on.click={moment.visit(entry)}
    >
      <time>"{clock.to_the_minute(entry.at)} "</time>
      <svg class="drawing" viewBox="-19 -19 38 38" aria-hidden="true">
        <Doodle sight={entry.sight}/>
      </svg>
      <span>"{words.headline(entry.sight)} " <small>{words.detail(entry.sight)}</small></span>
    </button>
  </li>
}
