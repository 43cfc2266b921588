// Scrolls the wish's tab for a search: to its progress as it begins, and to its first offer as it
// ends. The second is left out if the person has chosen an offer or scrolled in between.
import page
import ../state/arranging
import ../state/screen
import ../state/wishing
import ./wishes { Kind }

// The latest wish whose first offer has been shown, or is to be left where it is. This outlasts the
// tab, so a search that ends behind another one shows its offer on the first return alone.
var settled_wish = 0

fn settle() { @settled_wish = wishing.wishes_made }

// This draws nothing, and works only while the tab is open. `kind` is what the form is set to.
pub view Scroller(kind: Kind) {
  task show_first_offer {
    run while @settled_wish != wishing.wishes_made and not wishing.is_searching

    if arranging.search?.offers.first() is some(first) {
      Window.scroll_into_view(wishes.id_of(first))
    }

    settle()
  }

  task show_progress {
    run while wishing.is_searching
    restart on wishing.wishes_made

    // In a short window, the form leaves no room for this.
    Window.scroll_into_view("progress")
  }

  task settle_if_an_offer_is_chosen {
    run while arranging.is_previewing

    settle()
  }

  // If the form moves, the tab or the page has been scrolled. But it may also move at a new wish,
  // in a window of a new size, or as a rhythm's fields come and go, so those have it measured
  // afresh. first_offer.css is there to stop the browser from moving it as the offers come in.
  task settle_if_scrolled {
    run while wishing.is_searching
    restart on wishing.wishes_made, screen.size, kind

    await next_draw()
    top = page.rect("#wish")?.y
    while page.rect("#wish")?.y == top { _ = await Window.wait_for_input(false) }
    settle()
  }
}
