// Asks for a wish, and searches for its offers off the page's thread.
import worker
import ../rules/offer { Question }
import ../rules/search { Trial }
import ../rules/tweak { Tweak }
import ../rules/wish { Wish }
import ./arranging
import ./moment

const trials_at_once = 3

// Asking for the same wish again starts its search afresh.
var wishes_made = 0
var is_stopped = false

pub live is_searching = not @is_stopped and arranging.search is some(it) and not it.is_finished()

pub fn ask(wish: Wish) {
  if not arranging.wish_for(wish, moment.time) { return }
  moment.pause()
  @wishes_made += 1
  @is_stopped = false
}

pub fn stop() { @is_stopped = true }

task try_every_change {
  run while @is_searching
  restart on @wishes_made

  begun = arranging.search else return
  for batch in begun.untried.chunks(trials_at_once) {
    trials = await all_of(batch, tweak => await try_out(begun.question, tweak))
    for trial in trials { arranging.note(trial) }
  }
}

fn try_out(question: Question, tweak: Tweak) -> Trial {
  if await worker.run(() => Trial(question, tweak)) is some(trial) { return trial }

  // No worker could be loaded, so the page makes the trial itself, and answers in between.
  _ = await Window.next_frame()
  Trial(question, tweak)
}
