// The person's plan for the rack, and the evening that follows from it.
import ../rules/evening { Evening }
import ../rules/plan { Plan }
import ../rules/rhythm

pub var plan = Plan()
pub live evening = Evening(@plan)
pub live rhythms = rhythm.find_all(@evening)
