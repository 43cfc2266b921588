// The page of the almanac that lies beside the picture.
import widgets/tabs
import ../lettering { Lettering }
import ./ledger { Ledger }
import ./now { Now }
import ./tonight { Tonight }

table Leaf | title: Str {
  tonight  | "tonight"
  ledger   | "every drop"
}

pub view Panel() {
  var leaf = Leaf.tonight

  <aside>
    <Now/>
    <tabs.Tabs
      id="leaves"
      aria-label="Almanac"
      items={Leaf.all}
      selected={@leaf}
      on.select={@leaf = value}
    >
      view label(item) { <Lettering words={item.title}/> }
    </tabs.Tabs>
    <tabs.Panel id="leaves" class="leaf">
      match @leaf {
        :tonight => <Tonight/>
        :ledger => <Ledger/>
      }
    </tabs.Panel>
  </aside>
}
