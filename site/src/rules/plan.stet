// How the rack is arranged through the evening. This is all that a person can change.
import ./clock { Time }
import ./rack { Rack }

pub data Change { at: Time, rack: Rack }

pub type Plan { pub readonly changes: List<Change> }
  // The changes are in order, which `rack_at` relies on.
  claim every later in 1..@changes.size { @changes[later - 1].at < @changes[later].at }

pub fn Plan.new() -> Plan { Plan { changes: [] } }

pub fn Plan.rack_at(self, time: Int) -> Rack {
  @changes.last_where(change => change.at <= time)?.rack else Rack()
}

// The plan in which the rack is left like this from `time` on. Any later changes are rubbed out.
pub fn Plan.changed(take self, time: Time, rack: Rack) -> Plan {
  claim never panics
  claim terminates
  claim every earlier in 0..time { result.rack_at(earlier) == @rack_at(earlier) }
  claim every later: Time { later < time or result.rack_at(later) == rack }

  var plan = self
  while plan.changes.last() is some(last) and last.at >= time { _ = plan.changes.pop() }
  if plan.rack_at(time) != rack { plan.changes.push(Change { at: time, rack }) }
  plan
}

// The plan with the change at `time` rubbed out. Each later change still does what it did, and goes
// too if that's now nothing.
pub fn Plan.without(self, time: Time) -> Plan {
  var plan = Plan(), before = Rack()
  for change in @changes {
    if change.at != time {
      plan = plan.changed(change.at, plan.rack_at(change.at).redone(before, change.rack))
    }

    before = change.rack
  }

  plan
}
