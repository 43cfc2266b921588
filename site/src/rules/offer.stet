// What a single change would do for a wish, and what it would cost.
import ./almanac { Entry, foretell }
import ./clock { Time, minute }
import ./plan { Plan }
import ./rack { Rack }
import ./tweak { Tweak }
import ./wish { Wish }

// A wish, as it was asked at one moment of one plan.
pub type Question {
  pub readonly wish: Wish,
  pub readonly plan: Plan,
  pub readonly at: Time,
  entries: List<Entry>,
}
  claim @entries == foretell(@plan)

pub fn Question.new(wish: Wish, plan: Plan, at: Time) -> Question {
  claim result.wish == wish and result.plan == plan and result.at == at

  Question { wish, plan, at, entries: foretell(plan) }
}

pub fn Question.rack(self) -> Rack { @plan.rack_at(@at) }

// The wished sight that's coming if nothing is changed.
pub fn Question.coming(self) -> Entry? { @wish.first_after(@entries, @at) }

pub data Offer {
  tweak: Tweak,
  plan: Plan,
  brings: Entry,
  gained: List<Entry>,
  lost: List<Entry>,
  rubs_out: Int,
}

// The plan that making the change by hand would leave.
pub spec fn Question.by_hand(self, tweak: Tweak) -> Plan {
  @plan.changed(@at, tweak.made_to(@plan.rack_at(@at)))
}

spec fn Question.is_granted_by(self, entry: Entry) -> Bool {
  entry.at > @at and @wish.is_met_by(entry.sight)
}

// The change brings a wished sight at least a minute before any that's coming.
pub spec fn Question.deserves(self, tweak: Tweak) -> Bool {
  any brought in foretell(@by_hand(tweak)) {
    @is_granted_by(brought) and every coming in foretell(@plan) {
      if @is_granted_by(coming) { brought.at + 60_000 <= coming.at }
    }
  }
}

pub spec fn Offer.is_true_of(self, question: Question) -> Bool {
  (before, after) = (foretell(question.plan), foretell(@plan))
  is_the_first = every entry in after {
    if question.is_granted_by(entry) { @brings.at <= entry.at }
  }

  @plan == question.by_hand(@tweak)
    and after.has(@brings)
    and question.is_granted_by(@brings)
    and is_the_first
    and @gained == after.filter(entry => is_missing(entry, before))
    and @lost == before.filter(entry => is_missing(entry, after))
    and @rubs_out == question.plan.changes.count(change => change.at > question.at)
}

// It's a rhythm, an eclipse or a pour, and none of the others is the same sight.
spec fn is_missing(entry: Entry, others: [Entry]) -> Bool {
  match entry.sight {
    :eclipse | :pour => not others.has(entry)
    :rhythm(one) => every other in others {
      not (other.at == entry.at
        and other.sight is :rhythm(two)
        and one.meter == two.meter
        and ((one.quick, one.slow) == (two.quick, two.slow)
          or (one.quick, one.slow) == (two.slow, two.quick)))
    }
    :last_drip(_) | :change => false
  }
}

// Works out the whole evening that a change would give.
pub fn Question.weigh(self, tweak: Tweak) -> Offer? {
  claim never panics
  claim terminates
  claim (result is not none) == @deserves(tweak)
  claim if result is some(offer) { offer.tweak == tweak and offer.is_true_of(self) }

  plan = @plan.changed(@at, tweak.made_to(@rack()))
  entries = foretell(plan)
  brings = try @wish.first_after(entries, @at)
  if @coming() is some(coming) and brings.at > coming.at - minute { return none }
  Offer {
    tweak,
    plan,
    brings,
    gained: only_in(entries, @entries),
    lost: only_in(@entries, entries),
    rubs_out: @plan.changes.count(change => change.at > @at),
  }
}

fn only_in(entries: [Entry], others: [Entry]) -> List<Entry> {
  claim result == entries.filter(entry => is_missing(entry, others))

  entries.filter(entry => is_counted(entry) and not others.any(other => are_the_same(entry, other)))
}

fn is_counted(entry: Entry) -> Bool { entry.sight is :rhythm(_) | :eclipse | :pour }

// A rhythm that only ends sooner or later is still the same one.
fn are_the_same(entry: Entry, other: Entry) -> Bool {
  (:rhythm(one), :rhythm(two)) = (entry.sight, other.sight) else return entry == other
  entry.at == other.at
    and one.meter == two.meter
    and two.has(one.quick)
    and two.has(one.slow)
    and one.has(two.quick)
    and one.has(two.slow)
}
