// The Dish Rack Almanac: an evening of drying dishes, and the rhythms in their drips.
import ./felt
import ./lettering { Lettering }
import ./scene/scene { Scene }

view Page() {
  <main class="page light">
    <felt.Pens/>
    <header><h1><Lettering words="The Dish Rack Almanac"/></h1></header>
    <Scene/>
  </main>
}
