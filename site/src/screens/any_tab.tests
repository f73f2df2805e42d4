// What the page tests ask of a tab, whichever screen it shows.
import test_tabs { BrowserTab, css }

// Whether all of the target is between the top and the foot of a window that's this high.
pub fn is_in_sight(tab: BrowserTab, target: Str, height: Int) -> Bool {
  box = tab.bounding_box(target)
  box.y >= 0.0 and box.y + box.height <= F64(height)
}

// Presses a button that copies a link, and gives that link as an address for a tab to open.
pub fn copy_link(tab: BrowserTab, button: Str) -> Text {
  tab.click(button)
  "/?{(tab.copied() else "").cut('?').1 else panic("no link was copied")}"
}

pub fn chapter_shown(tab: BrowserTab) -> Text {
  tab.texts(css("[role=tab][aria-selected=true]"))[0]
}

// The animals that are lit on the wheel, in the order of their years.
pub fn lit_animals(tab: BrowserTab) -> List<Text> {
  tab.texts(css(".wheel button.lit")).map(year => {
    Text(tab.name_of(css(".wheel button", text: year)).cut(',').0)
  })
}
