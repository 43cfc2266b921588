// The banner that says an evening is only a preview, and the two ways out of that.
import ./lettering { Lettering }
import ./panel/panel
import ./panel/wishes
import ./rules/clock
import ./rules/words
import ./state/arranging
import ./state/wishing

// "Never mind" and Escape leave the preview, and put the focus back on its offer.
pub fn go_back_to_the_offers() {
  offer = arranging.preview else return
  wishing.leave_preview()
  panel.turn_to_the_wish()
  Window.focus(wishes.id_of(offer))
}

pub view Banner() {
  if arranging.preview is some(offer) and arranging.search is some(search) {
    <section id="preview" aria-label="Preview">
      <h2><Lettering words="a preview"/></h2>
      <p>
        "{words.instruction(offer.tweak, search.question.rack())}, "
        "at {clock.to_the_second(search.question.at)}"
      </p>
      <div>
        <button class="felt-button" on.click={arranging.keep()}>"Keep it"</button>
        <button class="felt-button" on.click={go_back_to_the_offers()}>"Never mind"</button>
      </div>
    </section>
  }
}
