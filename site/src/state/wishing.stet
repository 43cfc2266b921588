// Asks for a wish, searches for its offers off the page's thread, and previews them.
import worker
import ../rules/offer { Offer, Question }
import ../rules/search { Trial }
import ../rules/tweak { Tweak }
import ../rules/wish { Wish }
import ./arranging
import ./moment

const trials_at_once = 3

// Asking for the same wish again starts its search afresh.
pub var wishes_made = 0
var is_stopped = false

// The moment and zoom at which the wish was made.
var wished_from = moment.lens

pub live is_searching = not @is_stopped and arranging.search is some(it) and not it.is_finished()

pub fn ask(wish: Wish) {
  if not arranging.wish_for(wish, moment.time) { return }
  moment.pause()
  @wished_from = moment.lens
  @wishes_made += 1
  @is_stopped = false
}

pub fn stop() { @is_stopped = true }

pub fn preview(offer: Offer) {
  if arranging.try_on(offer) { moment.visit(offer.brings) }
}

// Drops any preview, and pauses where the wish was made. The tabs and the focus stay as they are.
pub fn leave_preview() {
  if not arranging.is_previewing { return }
  arranging.drop_preview()
  moment.pause_at(@wished_from.time, @wished_from.span)
}

task try_every_change {
  run while @is_searching
  restart on @wishes_made

  begun = arranging.search else return
  for batch in begun.untried.chunks(trials_at_once) {
    trials = await all_of(batch, tweak => await try_out(begun.question, tweak))
    for trial in trials { arranging.note(trial) }
  }
}

fn try_out(question: Question, tweak: Tweak) -> Trial {
  if await worker.run(() => Trial(question, tweak)) is some(trial) { return trial }

  // No worker could be loaded, so the page makes the trial itself, and answers in between.
  _ = await Window.next_frame()
  Trial(question, tweak)
}
