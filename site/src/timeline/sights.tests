test "only sights of one kind share a doodle, and only within twenty pixels" {
  paper = Paper { start: 100, span: 1_000, left: 0.0, right: 1_000.0 }
  entries = [
    Entry { at: 99, sight: :eclipse },
    Entry { at: 100, sight: :eclipse },
    Entry { at: 101, sight: :pour },
    Entry { at: 119, sight: :eclipse },
    Entry { at: 120, sight: :eclipse },
    Entry { at: 1_100, sight: :pour },
    Entry { at: 1_101, sight: :change },
  ]
  expect doodled(entries, paper).map(entry => entry.at) == [100, 101, 120, 1_100]
}
