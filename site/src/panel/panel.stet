// The page of the almanac that lies beside the picture.
import widgets/tabs
import ../lettering { Lettering }
import ./ledger { Ledger }
import ./now { Now }
import ./tonight { Tonight }
import ./wishes { Wishes }

table Leaf | title: Str {
  tonight  | "tonight"
  ledger   | "every drop"
  wish     | "a wish"
}

var leaf = Leaf.tonight

pub fn turn_to_the_wish() { @leaf = :wish }

pub view Panel() {
  <aside>
    <Now/>
    <tabs.Tabs
      id="leaves"
      aria-label="Almanac"
      items={Leaf.all}
      selected={@leaf}
      on.select={@leaf = value}
    >
      view label(item) { <Lettering words={item.title}/> }
    </tabs.Tabs>
    <tabs.Panel id="leaves" class="leaf">
      match @leaf {
        :tonight => <Tonight/>
        :ledger => <Ledger/>
        :wish => <Wishes/>
      }
    </tabs.Panel>
  </aside>
}
