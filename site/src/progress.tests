import test_tabs { BrowserTab, css, open_tab }
import ./helpers { in_tray, placed, post_note, tap_out, write_and_post }

with test_tabs

fn win_the_socks(tab: BrowserTab) {
  write_and_post(tab, [
    "THANK YOU FOR THE SOCKS",
    "I HAVE NEVER SEEN SUCH SOCKS",
    "THEY ARE QUITE WARM",
    "YOU ARE VERY KIND",
  ])
}

fn expect_the_win_is_kept(tab: BrowserTab) {
  expect tab.count(css("#open-socks .earned")) == 3
  expect tab.texts(css(".goal"))
    == ["These score triple. For three hearts, score 20. Your best is 20."]
}

test "three hearts and the best score outlast the hints and a reload" {
  set_time_limit(120s)
  tab = open_tab("/")
  win_the_socks(tab)
  tab.click("Back to the fridge")
  tab.click("Hints")
  tab.click("Close")
  tab.reload()
  expect_the_win_is_kept(tab)
}

// No later note here scores as much, so whatever one control lost would stay lost.
test "no control lowers a best score or takes a heart off the shelf" {
  set_time_limit(180s)
  tab = open_tab("/")
  tab.resize(1280, 1000)
  win_the_socks(tab)
  for control in [
    "Mute her voice", "Next present", css("#open-socks"),
    "Hints", "To suggest that they’re warm", "A whole note that earns three hearts", "Close",
    "Rules",
  ] {
    tab.click(control)
  }

  tab.press("escape")
  tab.click("Clear sentence 2")
  tab.click("Clear sentence 3")
  tab.click("Undo clearing sentence 3")
  tab.click(placed("QUITE"))
  tab.click("Write sentence 2")
  tab.drag(in_tray("HATE"), css("#line-1"))
  tab.press_in(placed("HATE"), "right")
  tab.press("escape")
  tab.click("Next sentence")
  post_note(tab)
  expect tab.texts(css(".stamp")) == ["+2", "Returned", "+3", "+3"]
  tab.click("Back to the fridge")

  tab.click("Clear sentence 1")
  tap_out(tab, "I LOVE THE SOCKS")
  post_note(tab)
  expect tab.is_visible("Caught in a lie")
  tab.press("escape")

  expect_the_win_is_kept(tab)
  tab.reload()
  expect_the_win_is_kept(tab)
}

test "hearts that can't be saved yet outlast a worse note, and are saved with the next" {
  set_time_limit(120s)
  tab = open_tab("/")
  tab.set_storage_full(true)
  win_the_socks(tab)
  tab.press("escape")
  tab.click("Clear sentence 2")
  post_note(tab)
  tab.press("escape")
  expect_the_win_is_kept(tab)

  tab.set_storage_full(false)
  post_note(tab)
  tab.reload()
  expect_the_win_is_kept(tab)
}

test "saved scores that can't be read give an empty shelf, and no warning" {
  tab = open_tab("/")
  fresh = tab.screen()
  tab.store(:local, "records", `{"best_scores":{"socks":2`)
  tab.reload()
  expect tab.screen() == fresh and tab.count(css("nav .earned")) == 0
}
