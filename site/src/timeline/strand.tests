import ../rules/rhythm { Rhythm }

// A millisecond is a pixel on this paper.
test "a strand crosses at every bar line, from its rhythm's first to its last" {
  paper = Paper { start: 0, span: 1_000, left: 0.0, right: 1_000.0 }
  bar_lines = List.filled_by(9, bar => 100 + 100 * bar)
  rhythm = Rhythm { quick: :colander, slow: :saucer, meter: :unison, bar_lines }
  braid = Braid { rhythm, gap: 0 }
  expect (braid.left(paper), braid.right(paper)) == (100.0, 900.0)

  strand = Strand(braid, each(Dish.colander, Dish.saucer), paper)
  arcs = strand.over + strand.under
  expect arcs.bytes.count(letter => letter == 'M') == 16
  for line in bar_lines { expect arcs.contains("M{line} 66Q") }
}
