// Draws the ribbons, their braids and their beads.
import ../rules/dish { Dish }
import ../rules/drip { settling_time }
import ../state/arranging
import ../state/moment
import ./braid { Braid, lay_out }
import ./paper { Paper, point }
import ./ribbon
import ./strand { Strand }

live all_braids = lay_out(arranging.rhythms)

pub view Ribbons(paper: Paper) {
  live braids = @all_braids.filter(braid => braid.is_on(paper))

  for poured in arranging.evening.pours {
    <path
      class="wake"
      d="M{paper.x(poured)} 38 l{paper.pixels(settling_time)} 83 L{paper.x(poured)} 204Z"
    />
  }
  for at, braid in @braids key at {
    if braid.rhythm.is_playing_at(moment.time) {
      <path
        class="highlight"
        d="M{point(braid.left(paper), braid.y)} {point(braid.right(paper), braid.y)}"
      />
    }
  }
  for dish in Dish.all {
    <path
      class="ribbon pen-{dish.name}"
      d={ribbon.outline(arranging.evening, @braids, dish, paper)}
    />
  }
  for at, braid in @braids key at { <Twists braid={braid} braids={@braids} paper={paper}/> }
  for dish in Dish.all {
    beads = ribbon.beads(arranging.evening, @braids, dish, paper)
    <path class="bead-edges" d={beads}/>
    <path class="beads pen-{dish.name}" d={beads}/>
  }
}

view Twists(braid: Braid, braids: [Braid], paper: Paper) {
  live strands =
    [braid.rhythm.quick, braid.rhythm.slow].map(dish => Strand(braid, dish, braids, paper))

  <g class="braid" class.crowded={paper.is_crowded()}>
    for strand in @strands { <path class="gap" d="{strand.leads}{strand.under}"/> }
    for strand in @strands {
      <path class="strand pen-{strand.dish.name}" d="{strand.leads}{strand.under}"/>
    }
    for strand in @strands { <path class="gap" d={strand.over}/> }
    for strand in @strands {
      <path class="strand over pen-{strand.dish.name}" d={strand.over}/>
    }
  </g>
}
