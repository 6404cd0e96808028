// On a phone, a tap in the tray mustn't move the tray.
import random
import test_tabs { BrowserTab, css }
import ../helpers { open_phone, post_note, spare }
import ../presents/year { present_with, presents }

with test_tabs

fn tap_steadily(tab: BrowserTab, control: Str) {
  before = tab.bounding_box(css("#tray")).y
  tab.tap(control)
  expect (tab.bounding_box(css("#tray")).y - before).abs() <= 2.0
}

test "the tray stays put while an answer is tapped out" {
  set_time_limit(180s)
  (width, height) = each((390, 800), (360, 740))
  id = each("socks", "bagpipes")
  present = present_with(id) else panic("{id} has gone")
  tab = open_phone(width, height, present: id)
  for at, sentence in present.answer {
    if at > 0 { tap_steadily(tab, "Next sentence") }
    for word in sentence { tap_steadily(tab, css("#spare-{spare(tab, word.text())}")) }
  }

  post_note(tab)
  expect tab.count(css("#open-{id} .earned")) == 3
}

// Each line has room for its magnets and its claim, and the note has room for each line.
fn expect_nothing_cut_off(tab: BrowserTab) {
  for index in 0..4 {
    expect_within(tab, "#line-{index} :is(button, .gloss)", "#line-{index}")
  }

  expect_within(tab, ".line", ".note")
}

fn expect_within(tab: BrowserTab, parts: Str, whole: Str) {
  outer = tab.bounding_box(css(whole))
  for inner in tab.bounding_boxes(css(parts)) {
    expect outer.y <= inner.y and inner.y + inner.height <= outer.y + outer.height
  }
}

// There's one for each present, and two are on their sides.
const phones: List<(Int, Int)> = [
  (320, 568), (360, 740), (390, 664), (430, 932),
  (667, 320), (844, 390), (375, 667), (320, 640),
]

test "no tap in any tray moves it, however the note grows or shrinks, and every tap counts" {
  set_time_limit(300s)
  round = each(0..presents.size)
  (width, height) = phones[round % phones.size]
  tab = open_phone(width, height, present: presents[round].id)

  // Every magnet has to be in sight, or `tap` would scroll to it. Half the rounds stop short of the
  // page's end, where the browser itself makes up for a note that shrinks.
  tray = tab.bounding_box(css("#tray"))
  margin = if round % 2 == 0 { -18.0 } else { 13.0 }
  tab.scroll_by(css(".door"), 0.0, tray.y + tray.height + margin - F64(height))

  var magnets = List.filled_by(presents[round].tray.size, at => at), order = random.new(round)
  order.shuffle(edit magnets)
  for magnet in magnets {
    if order.below(4) == 0 { tap_steadily(tab, "Next sentence") }
    tap_steadily(tab, css("#spare-{magnet}"))
  }

  expect tab.count(css(".placed")) == magnets.size
  expect_nothing_cut_off(tab)
}
