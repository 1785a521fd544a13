// The tabs that an edition and the working record are both divided into.
import widgets/tabs

pub table Section | title: Str {
  sequence        | "Sequence"
  changes         | "Changes"
  conclusions     | "Conclusions"
  layers          | "Layers"
  finds           | "Finds"
  editions        | "Editions"
  journal         | "Journal"
}

// `moved` is how many dates have changed.
pub view Sections(offered: List<Section>, edit chosen: Section, moved: Int, children: view()) {
  <tabs.Tabs
    id="sections"
    aria-label="Sections"
    items={offered}
    selected={@chosen}
    on.select={@chosen = value}
  >
    view label(section) {
      {section.title}
      if section is :changes and moved > 0 {
        <span class="badge moved" aria-hidden="true">"{moved}"</span>
      }
    }
  </tabs.Tabs>
  <tabs.Panel id="sections" class="stack section">children()</tabs.Panel>
}
