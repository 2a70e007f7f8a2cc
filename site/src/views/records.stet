// The main panel, with a tab for the map and one for each table.
import widgets/tabs
import ./map { RunMap }
import ./tables { FigureTable, RunTable, SettingTable }

table Tab  | label: Str {
  map      | "Map"
  figures  | "Figures"
  runs     | "Runs"
  settings | "Settings"
}

pub view Records() {
  var shown = Tab.map

  <section class="records" aria-label="Records">
    if @shown is :map | :figures {
      <p class="aside hint wide-only">"Choose a figure to walk back through its ancestry."</p>
    }
    <tabs.Tabs
      id="records"
      aria-label="Views"
      items={Tab.all}
      selected={@shown}
      on.select={@shown = value}
    >
      view label(tab) { {tab.label} }
    </tabs.Tabs>
    <tabs.Panel id="records">
      match @shown {
        :map => <RunMap/>
        :figures => <FigureTable/>
        :runs => <RunTable/>
        :settings => <SettingTable/>
      }
    </tabs.Panel>
  </section>
}
