// The almanac itself: a list of the evening's sights, each of which can be visited.
import icons { Icon }
import page
import ../hand/doubles
import ../hand/slides { is_finger_or_pen }
import ../rules/almanac { Entry }
import ../rules/clock { Time }
import ../rules/listing { Listed }
import ../rules/words
import ../state/arranging
import ../state/moment
import ../timeline/doodles { DoodleIcon }

const row_height = 42

live rows = match arranging.preview {
  some(offer) => listing.merge(arranging.entries, offer.gained, offer.lost)
  none => listing.merge(arranging.entries, [], [])
}

pub view Tonight() {
  var is_pointed_at = false
  var was_tabbed_to = false
  live current = @rows.find_where(row => is_lit(row) or row.entry.at > moment.time)
  live carded = @rows.find_where(row => row.entry == moment.headliner)

  // This scrolls just the list. Scrolling a row into view would move the whole page on a phone.
  task follow_the_evening {
    run while not @is_pointed_at
    restart on @current, @carded

    // A row that was clicked keeps the focus too, but that shouldn't hold the list still.
    if @was_tabbed_to and page.exists("#tonight :focus") { return }
    var top = max((@current else @rows.size) - 1, 0)

    // The shortest list has room for three rows, and the card's has to be one of them.
    if @carded is some(carded) { top = max(top, carded - 2) }
    Window.scroll("tonight", 0, top * row_height)
  }

  <ol
    id="tonight"
    // A finger or a pen leaves as it lifts or begins to scroll, which would snatch the list away.
    on.pointerenter={@is_pointed_at = not is_finger_or_pen(event)}
    on.pointerleave={@is_pointed_at = false}
    on.focusin={@was_tabbed_to = page.exists("#tonight :focus-visible")}
  >
    for at, row in @rows key at {
      if row.fate == :lost { <LostRow entry={row.entry}/> } else { <Row row={row}/> }
    }
  </ol>
}

fn is_lit(row: Listed) -> Bool { row.fate != :lost and row.entry.is_on_at(moment.time) }

view Row(row: Listed) {
  live is_carded = row.entry == moment.headliner

  <li>
    <button
      class="plain sight"
      style.height="{row_height}px"
      class.carded={@is_carded}
      aria-current={is_lit(row)}
      aria-description={if @is_carded { "On the card" } else { none }}
      on.click={
        // The list holds still under a mouse, but follows the evening under a finger or a pen.
        if is_finger_or_pen(event) { doubles.ignore_double_of(event) }
        moment.visit(row.entry)
      }
    >
      <Caption entry={row.entry}>
        if row.fate == :gained { <mark>"new"</mark> " " }
      </Caption>
    </button>
    if row.entry.sight is :change { <Eraser at={Time(row.entry.at)}/> }
  </li>
}

view Eraser(at: Time) {
  live label = "Rub out the {clock.to_the_minute(at)} change"

  <button
    class="plain eraser"
    aria-label={@label}
    data-tip={@label}
    disabled={arranging.is_previewing}
    on.click={
      doubles.ignore_double_of(event)
      rub_out(at)
    }
  >
    <Icon name={icons.eraser}/>
  </button>
}

// The focus goes to a row and never to an eraser, so a key that's held down rubs out nothing more.
fn rub_out(at: Time) {
  arranging.rub_out(at)
  next = @rows.find_where(row => row.entry.at >= at) else (@rows.size - 1)
  Window.focus_match("#tonight .sight", next)
}

view LostRow(entry: Entry) {
  <li>
    <del class="sight" style.height="{row_height}px">
      <Caption entry={entry}><span class="sr-only">"lost "</span></Caption>
    </del>
  </li>
}

view Caption(entry: Entry, children: view()) {
  <time>"{clock.to_the_minute(entry.at)} "</time>
  <DoodleIcon sight={entry.sight}/>
  <span>
    "{words.headline(entry.sight)} " children() <small>{words.detail(entry.sight)}</small>
  </span>
}
