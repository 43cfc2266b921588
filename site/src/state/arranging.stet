// The person's plan for the rack, and the evening that follows from it.
import ../rules/evening { Evening }
import ../rules/plan { Plan }

pub var plan = Plan()
pub live evening = Evening(@plan)
