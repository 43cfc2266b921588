// The banner that says an evening is only a preview, and the two ways out of that.
import ./lettering { Lettering }
import ./panel/panel
import ./panel/wishes
import ./rules/clock
import ./rules/words
import ./state/arranging
import ./state/wishing

pub fn never_mind() {
  offer = arranging.preview else return
  wishing.never_mind()
  panel.turn_to_the_wish()
  Window.focus(wishes.id_of(offer))
}

pub view Banner() {
  if arranging.preview is some(offer) and arranging.search is some(search) {
    <section id="preview" aria-label="Preview">
      <h2><Lettering words="a preview"/></h2>
      <p>
        "{words.instruction(offer.tweak, search.question.rack())}, "
        "at {clock.to_the_second(search.question.at)}"
      </p>
      <div>
        <button class="felt-button" on.click={arranging.keep()}>"Keep it"</button>
        <button class="felt-button" on.click={never_mind()}>"Never mind"</button>
      </div>
    </section>
  }
}
