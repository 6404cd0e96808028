// On a phone, a tap in the tray mustn't move the tray.
import test_tabs { BrowserTab, css }
import ../helpers { open_phone, scroll_to_bottom, spare }
import ../presents/year { presents }

with test_tabs

fn tap_steadily(tab: BrowserTab, control: Str) {
  before = tab.bounding_box(css("#tray")).y
  tab.tap(control)
  expect (tab.bounding_box(css("#tray")).y - before).abs() <= 2.0
}

fn open_on_phone(id: Str, width: Int, height: Int) -> BrowserTab {
  tab = open_phone(width, height)
  tab.click(css("#open-{id}"))
  scroll_to_bottom(tab)
  tab
}

test "the tray stays put while an answer is tapped out" {
  set_time_limit(180s)
  (width, height) = each((390, 800), (360, 740))
  id = each("socks", "bagpipes")
  present = presents.first_where(one => one.id == id) else panic("{id} has gone")
  tab = open_on_phone(id, width, height)
  for at, sentence in present.answer {
    if at > 0 { tap_steadily(tab, "Next sentence") }
    for word in sentence { tap_steadily(tab, css("#spare-{spare(tab, word.text())}")) }
  }

  helpers.post(tab, [])
  expect tab.count(css("#open-{id} .earned")) == 3
}
