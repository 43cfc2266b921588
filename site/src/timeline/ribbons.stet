// Draws the ribbons, their braids and their beads.
import ../rules/dish { Dish }
import ../rules/drip { settling_time }
import ../state/arranging
import ../state/moment
import ./braid { Braid, lay_out }
import ./paper { Paper, lane_height, point, ribbons_foot, ribbons_top }
import ./ribbon
import ./strand { Strand }

live all_braids = lay_out(arranging.rhythms)

// The braid that the card names.
live named =
  @all_braids.first_where(braid => moment.headliner is some(entry) and entry.is_of(braid.rhythm))

pub view Ribbons(paper: Paper) {
  live braids = @all_braids.filter(braid => braid.is_on(paper))

  for poured in arranging.evening.pours {
    x = paper.x(poured)
    to_tip = "{paper.pixels(settling_time)} {(ribbons_foot - ribbons_top) / 2.0}"
    <path class="wake" d="M{x} {ribbons_top} l{to_tip} L{x} {ribbons_foot}Z"/>
  }
  for at, braid in @braids key at {
    if braid.rhythm.is_playing_at(moment.time) {
      <path
        class="highlight"
        class.faint={@named is some(other) and other != braid}
        style.--rows={braid.rows}
        d="M{point(braid.left(paper), braid.y())} {point(braid.right(paper), braid.y())}"
      />
    }
  }
  for dish in Dish.all {
    <path
      class="ribbon pen-{dish.name}"
      d={ribbon.outline(arranging.evening, @braids, dish, paper)}
    />
  }

  // Every lead goes beneath every braid, so that it hides none on its way past.
  for at, braid in @braids key at { <Leads braid={braid} braids={@braids} paper={paper}/> }
  if @named is some(braid) { <Ring braid={braid} paper={paper}/> }
  for at, braid in @braids key at { <Twists braid={braid} paper={paper}/> }
  for rows in 1..=(@braids.map(braid => braid.rows).max() else 1) {
    for dish in Dish.all {
      beads = ribbon.beads(arranging.evening, @braids, dish, paper, rows)
      <path class="bead-edges" style.--rows={rows} d={beads}/>
      <path class="beads pen-{dish.name}" style.--rows={rows} d={beads}/>
    }
  }
}

// Rings the braid that the card names, along the edges of its row.
view Ring(braid: Braid, paper: Paper) {
  live radius = lane_height * braid.scale() / 2.0

  <rect
    class="named"
    x={braid.left(paper) - @radius}
    y={braid.y() - @radius}
    width={braid.right(paper) - braid.left(paper) + 2.0 * @radius}
    height={2.0 * @radius}
    rx={@radius}
  />
}

view Leads(braid: Braid, braids: [Braid], paper: Paper) {
  live leads = [braid.rhythm.quick, braid.rhythm.slow].map(
    dish => (dish, strand.leads(braid, dish, braids, paper))
  )

  <g class.crowded={paper.is_crowded()} style.--rows={braid.rows}>
    for (dish, path) in @leads key dish { <path class="gap" d={path}/> }
    for (dish, path) in @leads key dish { <path class="strand pen-{dish.name}" d={path}/> }
  </g>
}

view Twists(braid: Braid, paper: Paper) {
  live strands = [braid.rhythm.quick, braid.rhythm.slow].map(dish => Strand(braid, dish, paper))

  <g class="braid" class.crowded={paper.is_crowded()} style.--rows={braid.rows}>
    for strand in @strands { <path class="gap" d={strand.under}/> }
    for strand in @strands {
      <path class="strand pen-{strand.dish.name}" d={strand.under}/>
    }
    for strand in @strands { <path class="gap" d={strand.over}/> }
    for strand in @strands {
      <path class="strand over pen-{strand.dish.name}" d={strand.over}/>
    }
  </g>
}
