// The rows of tonight's list, which in a preview include the sights that would be lost.
import ./almanac { Entry }

pub type Fate = stays | gained | lost

pub data Listed { entry: Entry, fate: Fate }

pub fn merge(entries: [Entry], gained: [Entry], lost: [Entry]) -> List<Listed> {
  claim result.size == entries.size + lost.size
  claim every entry in entries {
    result.has(Listed { entry, fate: if gained.has(entry) { :gained } else { :stays } })
  }

  claim every entry in lost { result.has(Listed { entry, fate: :lost }) }
  claim every row in result {
    if row.fate == :lost {
      lost.has(row.entry)
    } else {
      entries.has(row.entry) and (row.fate == :gained) == gained.has(row.entry)
    }
  }

  claim every at in 1..result.size { result[at - 1].entry.at <= result[at].entry.at }

  var rows = lost.map(entry => Listed { entry, fate: :lost })
  rows += entries.map(entry => Listed {
    entry,
    fate: if gained.has(entry) { :gained } else { :stays },
  })

  rows.sort_by(row => row.entry.at)
  rows
}
