// The search for a wish's offers. Its trials are slow, so they're made elsewhere, in any order.
import ./offer { Offer, Question }
import ./tweak { Tweak }

pub type Trial { question: Question, tweak: Tweak, offer: Offer? }
  claim (@offer is not none) == @question.deserves(@tweak)
  claim if @offer is some(offer) { offer.tweak == @tweak and offer.is_true_of(@question) }

pub fn Trial.new(question: Question, tweak: Tweak) -> Trial {
  claim never panics
  claim terminates
  claim result.question == question and result.tweak == tweak

  Trial { question, tweak, offer: question.weigh(tweak) }
}

pub type Search {
  pub readonly question: Question,
  // How many changes there are to try, in all.
  pub readonly size: Size,
  pub readonly untried: List<Tweak>,
  pub readonly offers: List<Offer>,
}
  // An offer never lies.
  claim every offer in @offers {
    offer.tweak.suits(@question.rack())
      and @question.deserves(offer.tweak)
      and offer.is_true_of(@question)
  }
  // None is missing, once every change has been tried.
  claim every tweak: Tweak {
    if tweak.suits(@question.rack()) and @question.deserves(tweak) {
      @untried.has(tweak) or any offer in @offers { offer.tweak == tweak }
    }
  }
  claim every tweak in @untried { tweak.suits(@question.rack()) }
  // None is made twice.
  claim every offer in @offers {
    not @untried.has(offer.tweak) and @offers.count(other => other.tweak == offer.tweak) == 1
  }
  // The soonest sight goes first, then the fewest lost.
  claim every at in 1..@offers.size {
    (one, next) = (@offers[at - 1], @offers[at])
    (one.brings.at, one.lost.size, one.tweak.rank())
      <= (next.brings.at, next.lost.size, next.tweak.rank())
  }

pub fn Search.new(question: Question) -> Search {
  claim result.question == question and result.offers.is_empty()

  untried = tweak.all_for(question.rack())
  Search { question, size: untried.size, untried, offers: [] }
}

pub fn Search.tried(self) -> Int { @size - @untried.size }
pub fn Search.is_finished(self) -> Bool { @untried.is_empty() }

// A trial that was made for another question, or has been noted already, is ignored.
pub fn Search.note(edit self, trial: Trial) {
  claim @question == old @question
  claim every offer in old @offers { @offers.has(offer) }
  claim if trial.question == @question { not @untried.has(trial.tweak) }

  if trial.question != @question or not @untried.has(trial.tweak) { return }
  @untried.retain(tweak => tweak != trial.tweak)
  @offers.push(trial.offer else return)
  @offers.sort_by(offer => (offer.brings.at, offer.lost.size, offer.tweak.rank()))
}
