// How the rack is arranged through the evening. This is all that a person can change.
import ./clock { Time, midnight }
import ./rack { Rack }

pub data Change { at: Time, rack: Rack }

pub type Plan { pub readonly changes: List<Change> }
  // The changes are in order, which `rack_at` relies on.
  claim every later in 1..@changes.size { @changes[later - 1].at < @changes[later].at }

pub fn Plan.new() -> Plan { Plan { changes: [] } }

pub fn Plan.rack_at(self, time: Int) -> Rack {
  @changes.last_where(change => change.at <= time)?.rack else Rack()
}

// The plan in which the rack is left like this from `time` on. Any later changes are rubbed out.
pub fn Plan.changed(take self, time: Time, rack: Rack) -> Plan {
  claim never panics
  claim terminates
  claim every earlier in 0..time { result.rack_at(earlier) == @rack_at(earlier) }
  claim every later: Time { later < time or result.rack_at(later) == rack }
  claim every kept in result.changes {
    if kept.at < time {
      @changes.has(kept)
    } else {
      kept.at == time and kept.rack != result.rack_at(time - 1)
    }
  }

  var plan = self
  while plan.changes.last() is some(last) and last.at >= time { _ = plan.changes.pop() }
  if plan.rack_at(time) != rack { plan.changes.push(Change { at: time, rack }) }
  plan
}

// The plan with the change at `time` rubbed out. Each later change still does what it did, and goes
// too if that's now nothing.
pub fn Plan.without(self, time: Time) -> Plan {
  claim never panics
  claim terminates
  claim every earlier in 0..time { result.rack_at(earlier) == @rack_at(earlier) }
  claim every later in time + 1..=midnight { result.redoes(self, later) }

  // What's left is at its own moment, and has something to do.
  claim every kept in result.changes {
    kept.at != time and @changes_at(kept.at) and kept.rack != result.rack_at(kept.at - 1)
  }

  var plan = Plan()
  for done, change in @changes {
    spec reached = if done == 0 { -1 } else { @changes[done - 1].at }

    invariant every earlier in -1..time { plan.rack_at(earlier) == @rack_at(min(earlier, reached)) }
    invariant every later in time + 1..=reached { plan.redoes(self, later) }
    invariant every kept in plan.changes {
      kept.at <= reached and kept.at != time and @changes_at(kept.at)
    }

    if change.at == time { continue }
    rack = plan.rack_at(change.at).redone(@rack_at(change.at - 1), change.rack)
    plan = plan.changed(change.at, rack)
  }

  plan
}

pub fn Plan.changes_at(self, time: Int) -> Bool { @changes.any(change => change.at == time) }

// In this millisecond, the plan does to its rack just what the other does to its own.
spec fn Plan.redoes(self, other: Plan, time: Int) -> Bool {
  @rack_at(time).is_redone(@rack_at(time - 1), other.rack_at(time - 1), other.rack_at(time))
}
