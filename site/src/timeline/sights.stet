// Which of the almanac's sights are doodled on the timeline.
import ../rules/almanac { Entry }
import ./paper { Paper }

pub const sharing_distance = 20.0

// Rhythms are left out, since they have their braids.
pub fn in_view(entries: [Entry], paper: Paper) -> List<Entry> {
  entries.filter(entry => entry.sight is not :rhythm(_) and paper.start <= entry.at <= paper.end())
}

// Sights of one kind that would be drawn on top of each other share the first one's doodle.
pub fn doodled(entries: [Entry], paper: Paper) -> List<Entry> {
  claim every doodle in result { entries.has(doodle) }
  claim every entry in entries {
    is_shown = paper.start <= entry.at <= paper.start + paper.span
    if is_shown and entry.sight is not :rhythm(_) { has_a_doodle(entry, result, paper) }
  }

  shown = in_view(entries, paper)
  var kept = List<Entry>()
  for entry in shown {
    is_covered = kept.any(other => other.sight == entry.sight and are_close(other, entry, paper))
    if not is_covered { kept.push(entry) }
  }

  kept
}

spec fn has_a_doodle(entry: Entry, doodles: [Entry], paper: Paper) -> Bool {
  doodles.has(entry) or any doodle in doodles {
    doodle.sight == entry.sight and are_close(doodle, entry, paper)
  }
}

fn are_close(one: Entry, other: Entry, paper: Paper) -> Bool {
  (F64(one.at) - F64(other.at)).abs() * paper.pixels(1) < sharing_distance
}
