// The page of the almanac that lies beside the picture.
import widgets/tabs
import ../lettering { Lettering }
import ./ledger { Ledger }
import ./now { Now }
import ./tonight { Tonight }
import ./wishes { Wishes }

table Leaf | title: Str {
  tonight  | "tonight"
  ledger   | "every drop"
  wish     | "a wish"
}

pub view Panel() {
  var leaf = Leaf.tonight

  <aside>
    <Now/>
    <tabs.Tabs
      id="leaves"
      aria-label="Almanac"
      items={Leaf.all}
      selected={@leaf}
      on.select={@leaf = value}
    >
      view label(item) { <Lettering words={item.title}/> }
    </tabs.Tabs>
    <tabs.Panel id="leaves" class="leaf">
      match @leaf {
        :tonight => <Tonight/>
        :ledger => <Ledger/>
        :wish => <Wishes/>
      }
    </tabs.Panel>
  </aside>
}
