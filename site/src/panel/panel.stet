// The page of the almanac that lies beside the picture.
import ./now { Now }
import ./tonight { Tonight }

pub view Panel() {
  <aside>
    <Now/>
    <div class="leaf"><Tonight/></div>
  </aside>
}
