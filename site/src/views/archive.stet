// The records under the cellar.
import widgets/tabs
import ./chronicle { Chronicle }
import ./ledger { Ledger }
import ./shelf { Shelf }

table Record | title: Str {
  shelf      | "The shelf"
  ledger     | "The ledger"
  chronicle  | "The family"
}

pub view Archive() {
  var shown = Record.shelf

  <section class="panel">
    <tabs.Tabs
      id="archive"
      aria-label="Records"
      items={Record.all}
      selected={@shown}
      on.select={@shown = value}
    >
      view label(record) { "{record.title}" }
    </tabs.Tabs>
    <tabs.Panel id="archive">
      match @shown {
        :shelf => <Shelf/>
        :ledger => <Ledger/>
        :chronicle => <Chronicle/>
      }
    </tabs.Panel>
  </section>
}
