// Undoing a Clear.
import test_tabs { BrowserTab, css, open_tab }
import ./helpers { in_tray, line, lines, open_screen, placed, post_and_return, tap_out, write }

with test_tabs

// These count sentences from 1, as the page does.
fn clear(sentence: Int) -> Text { "Clear sentence {sentence}" }

fn undo(sentence: Int) -> Text { "Undo clearing sentence {sentence}" }

fn offered(tab: BrowserTab) -> List<Int> {
  [1, 2, 3, 4].filter(sentence => tab.is_visible(undo(sentence)))
}

fn is_being_written(tab: BrowserTab, sentence: Int) -> Bool {
  tab.attribute("Write sentence {sentence}", "aria-pressed") == "true"
}

fn has_best(tab: BrowserTab, score: Int) -> Bool {
  tab.has_text(css(".goal"), "Your best is {score}.")
}

test "Clear sends a line's magnets to the tray, and Undo brings them back" {
  tab = open_tab("/")
  tap_out(tab, "THANK YOU FOR THE SOCKS")
  tab.click(clear(1))
  expect tab.count(css(`#tray [aria-disabled="true"]`)) == 0
  expect offered(tab) == [1] and tab.texts(css(".undo")) == ["Undo"]
  expect not tab.is_visible(clear(1)) and tab.is_disabled("Post the note")

  tab.click(undo(1))
  expect lines(tab) == ["THANK YOU FOR THE SOCKS", "", "", ""]
  expect tab.count(css(`#tray [aria-disabled="true"]`)) == 5
  expect offered(tab) == [] and tab.is_visible(clear(1))
  post_and_return(tab)
  expect has_best(tab, 2)
}

test "each line remembers its own Clear, and they can be undone in either order" {
  set_time_limit(120s)
  (first, second) = each((1, 3), (3, 1))
  tab = open_tab("/")
  write(tab, ["THANK YOU", "THEY ARE QUITE WARM", "I HAVE NEVER SEEN SUCH SOCKS"])
  tab.click(clear(1))
  tab.click(clear(3))
  expect offered(tab) == [1, 3]
  tab.click(undo(first))
  expect offered(tab) == [second]
  tab.click(undo(second))
  expect lines(tab) == ["THANK YOU", "THEY ARE QUITE WARM", "I HAVE NEVER SEEN SUCH SOCKS", ""]
  post_and_return(tab)
  expect has_best(tab, 16) and tab.count(css("#open-socks .earned")) == 2
}

test "an offer outlasts posting, and Undo chooses its line but leaves the best score" {
  set_time_limit(120s)
  tab = open_tab("/")
  tap_out(tab, "THEY ARE QUITE WARM")
  tab.click(clear(1))
  tab.click("Write sentence 2")
  tap_out(tab, "I LOVE YOU")
  post_and_return(tab)
  expect has_best(tab, 2) and is_being_written(tab, 2)

  tab.click(undo(1))
  expect lines(tab) == ["THEY ARE QUITE WARM", "I LOVE YOU", "", ""]
  expect has_best(tab, 2) and is_being_written(tab, 1)
  post_and_return(tab)
  expect has_best(tab, 8)
}

test "a magnet on the line ends the offer for good, and taking it back makes no new one" {
  tab = open_tab("/")
  tap_out(tab, "THANK YOU")
  tab.click(clear(1))
  tap_out(tab, "KIND")
  tab.click(placed("KIND"))
  expect offered(tab) == []

  tap_out(tab, "THEY ARE WARM")
  tab.click(clear(1))
  tab.click(undo(1))
  expect line(tab, 0) == "THEY ARE WARM"
  for word in ["THEY", "ARE", "WARM"] { tab.click(placed(word)) }
  expect offered(tab) == []
}

test "an offer outlasts a visit to another present, but not a reload" {
  tab = open_tab("/")
  tap_out(tab, "THANK YOU")
  tab.click(clear(1))
  tab.click(css("#open-cake"))
  expect offered(tab) == []
  tab.click(css("#open-socks"))
  tab.click(undo(1))
  expect line(tab, 0) == "THANK YOU"
  tab.reload()
  expect line(tab, 0) == "THANK YOU"

  tab.click(clear(1))
  tab.reload()
  expect line(tab, 0) == "" and offered(tab) == []
}

test "a lie and an unreadable line come back as they were" {
  tab = open_tab("/")
  tap_out(tab, "THEY ARE LOVELY")
  post_and_return(tab)
  tab.click(clear(1))
  expect tab.count(css("#line-0 strong")) == 0
  tab.click(undo(1))
  expect tab.texts(css("#line-0 strong")) == ["That contradicts fact 1."]

  tab.click("Write sentence 2")
  tap_out(tab, "SOCKS THE FOR")
  reason = tab.texts(css("#line-1 .gloss:not(.readable)"))
  tab.click(clear(2))
  expect tab.texts(css("#line-1 .gloss")) != reason
  tab.click(undo(2))
  expect line(tab, 1) == "SOCKS THE FOR" and tab.texts(css("#line-1 .gloss")) == reason
}

test "on a phone, Undo fits beside the prompt, and the focus goes from Clear to Undo and back" {
  set_time_limit(120s)
  tab = open_screen(390, 800, is_touch: each(false, true))
  tab.click(css("#open-poems"))
  tap_out(tab, "I HAVE NOT STOPPED_READING THEM AND I NEVER TIRED_OF THEM")
  tab.press_in(clear(1), "enter")
  expect tab.is_focused(undo(1))

  (button, row) = (tab.bounding_box(undo(1)), tab.bounding_box(css("#line-0")))
  expect button.x + button.width <= row.x + row.width
  expect not tab.overflows_horizontally(css("html, .undo, #line-0 .magnets"))
  expect tab.has_text("Write sentence 1", "Tap or drag magnets to make a sentence.")
  expect not button.overlaps(tab.bounding_box("Write sentence 1"))

  tab.press("enter")
  expect line(tab, 0) == "I HAVE NOT STOPPED READING THEM AND I NEVER TIRED OF THEM"
  expect tab.count(css(".placed")) == 10 and tab.is_focused(clear(1))
}

test "Undo takes a spare twin of a magnet that's now on another line" {
  tab = open_tab("/")
  tap_out(tab, "THANK YOU")
  tab.click(clear(1))
  tab.click("Write sentence 2")
  tap_out(tab, "I LOVE YOU")
  tab.click(undo(1))
  expect lines(tab) == ["THANK YOU", "I LOVE YOU", "", ""]
}

test "Undo waits for words that the tray has run out of, and names them" {
  set_time_limit(120s)
  tab = open_tab("/")
  tap_out(tab, "THEY ARE QUITE WARM")
  tab.click(clear(1))
  tab.click("Write sentence 2")
  tap_out(tab, "YOU ARE QUITE WARM")
  expect tab.is_disabled(undo(1))
  expect tab.texts(css("#line-0 .gloss")) == ["To undo, first take back QUITE, WARM."]
  tab.press_in(undo(1), "enter")
  expect lines(tab) == ["", "YOU ARE QUITE WARM", "", ""]
  expect is_being_written(tab, 2) and tab.is_focused(undo(1))

  tab.click(placed("QUITE"))
  expect tab.texts(css("#line-0 .gloss")) == ["To undo, first take back WARM."]

  // Now two offers want the one WARM.
  tab.click(clear(2))
  tab.click(undo(1))
  expect lines(tab) == ["THEY ARE QUITE WARM", "", "", ""] and tab.is_disabled(undo(2))
}

test "a magnet that's dragged or nudged onto a line ends its offer, and no other" {
  tab = open_tab("/")
  tab.resize(1280, 1000)
  write(tab, ["THANK", "THEY", "WARM"])
  for sentence in 1..=3 { tab.click(clear(sentence)) }
  tab.drag(in_tray("KIND"), css("#line-0"))
  tab.press_in(placed("KIND"), "down")
  tab.click(placed("KIND"))
  expect offered(tab) == [3]
}

test "two presents keep their own offers on the same line, and Undo changes only its own draft" {
  tab = open_tab("/")
  tap_out(tab, "THANK YOU")
  tab.click(clear(1))
  tab.click(css("#open-cake"))
  tap_out(tab, "THE DOG")
  tab.click(clear(1))
  tab.click(css("#open-socks"))
  tab.click(undo(1))
  tab.click(css("#open-cake"))
  expect line(tab, 0) == ""
  tab.click(undo(1))
  expect line(tab, 0) == "THE DOG"
  tab.click(css("#open-socks"))
  expect line(tab, 0) == "THANK YOU"
}

test "another tab isn't offered Undo, and what it writes on another line is kept" {
  (one, other) = (open_tab("/"), open_tab("/"))
  tap_out(one, "THANK YOU")
  one.click(clear(1))
  expect offered(other) == []
  other.click("Write sentence 2")
  tap_out(other, "I LOVE YOU")
  one.click(undo(1))
  for tab in [one, other] { expect lines(tab) == ["THANK YOU", "I LOVE YOU", "", ""] }
}

test "a magnet that another tab puts on the line ends the offer, even once it's taken off" {
  (one, other) = (open_tab("/"), open_tab("/"))
  tap_out(one, "THANK YOU")
  one.click(clear(1))
  tap_out(other, "KIND")
  other.click(each(placed("KIND"), clear(1)))
  expect line(one, 0) == "" and offered(one) == []
}

test "a hidden tab's offer ends too, even once it has gone on to another present" {
  (one, other) = (open_tab("/"), open_tab("/"))
  tap_out(one, "THANK YOU")
  one.click(clear(1))
  one.click(css("#open-cake"))
  one.hide()
  for layout in ["[[17],[],[],[]]", "[[],[],[],[]]"] {
    other.store(:local, "drafts", `{"layouts":{"socks":` + layout + "}}")
  }

  one.show()
  one.click(css("#open-socks"))
  expect line(one, 0) == "" and offered(one) == []
}

// THANK is the tray's magnet 10, and KIND is 17.
test "Undo keeps what another tab saved while this one wasn't listening" {
  (layout, first, second) = each(
    ("[[],[17],[],[]]", "THANK YOU", "KIND"),
    ("[[],[10],[],[]]", "", "THANK"),
    ("[[17],[],[],[]]", "KIND", ""),
  )
  tab = open_tab("/")
  tap_out(tab, "THANK YOU")
  tab.click(clear(1))
  tab.hide()
  tab.store(:local, "drafts", `{"layouts":{"socks":` + layout + "}}", is_heard: false)
  tab.show()
  tab.click(undo(1))
  expect line(tab, 0) == first and line(tab, 1) == second
}

test "a magnet that this tab missed ends the offer at its next save, which can make a new one" {
  tab = open_tab("/")
  write(tab, ["THANK YOU", "THEY"])
  tab.click(clear(1))
  tab.store(:local, "drafts", `{"layouts":{"socks":[[17],[4],[],[]]}}`, is_heard: false)
  tab.click(clear(2))
  expect offered(tab) == [2]
}

test "Undo works when nothing can be saved" {
  tab = open_tab("/")
  write(tab, ["THANK YOU"])
  tab.set_storage_full(true)
  tap_out(tab, "KIND")
  tab.click(clear(1))
  tab.click(undo(1))
  expect lines(tab) == ["THANK YOU", "KIND", "", ""]
}
