import test_tabs { BrowserTab, becomes_true, css, open_blank_tab, open_tab, role, wait }
import ./helpers { face, line, post, tap_out, write }
import ./presents/year { presents }

with test_tabs

test "tapped magnets make a sentence, and the note says what it claims" {
  tab = open_tab("/")
  tap_out(tab, "I HAVE NEVER SEEN SUCH")
  expect tab.texts(css("#line-0 .gloss")) == ["After SUCH, she expects the name of a thing."]
  tap_out(tab, "SOCKS")
  expect line(tab, 0) == "I HAVE NEVER SEEN SUCH SOCKS"
  expect tab.texts(css("#line-0 .gloss"))
    == ["This claims: you have never seen anything else like the socks."]
}

test "a magnet can't be used twice, until it's been put back" {
  tab = open_tab("/")
  write(tab, ["VERY"])
  expect tab.is_disabled(css("#tray .magnet", text: "VERY"))
  tab.click(css("#line-0 .magnet"))
  tab.click("Write sentence 3")
  tap_out(tab, "VERY")
  expect [line(tab, 0), line(tab, 1), line(tab, 2)] == ["", "", "VERY"]
}

test "clearing a sentence leaves the others, and the next magnet takes its place" {
  tab = open_tab("/")
  write(tab, ["THANK YOU", "I LOVE YOU"])
  tab.click("Clear sentence 1")
  tap_out(tab, "YOU")
  expect [line(tab, 0), line(tab, 1)] == ["YOU", "I LOVE YOU"]
}

test "the spare words that could come next are underlined" {
  tab = open_tab("/")
  tap_out(tab, "THE WARM SOCKS ARE")
  expect tab.texts(css(".fits")) == ["LOVELY", "KIND", "QUITE", "VERY"]
}

test "each present keeps its own note, even after a reload" {
  tab = open_tab("/")
  write(tab, ["THANK YOU", "THEY ARE WARM"])
  tab.click(css("#open-cake"))
  expect tab.is_visible("The dog loves it very much indeed.")
  tap_out(tab, "THE DOG")
  tab.reload()
  expect [line(tab, 0), line(tab, 1)] == ["THE DOG", ""]
  tab.click(css("#open-socks"))
  expect [line(tab, 0), line(tab, 1)] == ["THANK YOU", "THEY ARE WARM"]
}

test "the game can still be played when nothing can be saved" {
  tab = open_tab("/")
  tab.set_storage_full(true)
  tab.click(css("#open-cake"))
  tap_out(tab, "THE DOG LOVES IT")
  expect line(tab, 0) == "THE DOG LOVES IT"
}

test "an empty note can't be posted" { expect open_tab("/").is_disabled("Post the note") }

test "she reads a word at a time, and her face follows the score" {
  tab = open_tab("/")
  write(tab, [
    "THANK YOU FOR THE SOCKS",
    "I HAVE NEVER SEEN SUCH SOCKS",
    "THEY ARE QUITE WARM",
    "YOU ARE VERY KIND",
  ])
  tab.click("Post the note")
  expect face(tab) == "expectant"
  wait(1300ms)
  expect tab.texts(css(".speech")) == ["“Thank you…”"]

  for at, mood in ["unmoved", "pleased", "delighted", "overjoyed"] {
    expect becomes_true(10s, () => tab.count(css(".stamp")) == at + 1)
    expect face(tab) == mood
  }

  wait(2s)
  expect tab.texts(css(".stamp")) == ["+2", "+9", "+6", "+3"]
  expect tab.texts(css(".tally")) == ["20 points. And not one lie."]
  expect tab.count(css(".ending .earned")) == 3
  tab.click("Next present")
  expect tab.is_visible("The dog loves it very much indeed.")
}

test "a lie is shown with the fact that it contradicts, and earns nothing" {
  tab = open_tab("/")
  post(tab, ["THEY ARE VERY WARM", "I HAVE NEVER SEEN SUCH SOCKS"])
  expect tab.texts(css(".stamp")) == ["Lie", "+9"]
  expect tab.texts(css("blockquote")) == ["Fact 2: They are quite warm, but not very."]
  expect face(tab) == "outraged"
  expect tab.is_visible("Caught in a lie") and not tab.is_visible("Next present")
}

test "an unreadable sentence is returned without penalty, and can be mended" {
  tab = open_tab("/")
  post(tab, ["THEY ARE LOVELY VERY", "I HAVE NEVER SEEN SUCH SOCKS"])
  expect tab.texts(css(".stamp")) == ["Returned", "+9"]
  expect tab.texts(css(".tally")) == ["9 points. The next heart is at 14."]
  tab.click("Back to the fridge")
  expect line(tab, 0) == "THEY ARE LOVELY VERY"
}

test "the blunt truth hurts, and each thing that she hears is itemized" {
  tab = open_tab("/")
  post(tab, ["I HATE THE SOCKS"])
  expect face(tab) == "hurt"
  tab.click("Back to the fridge")
  post(tab, ["THEY ARE WARM", "YOU ARE KIND AND LOVELY"])
  expect tab.texts(css(".heard")) == [
    "She hears you don’t care for the socks (−2)",
    "She hears the socks are rather warm (+3, tripled)",
    "She hears your aunt is rather kind (+1)",
    "She hears your aunt is rather lovely (+1)",
  ]
}

test "a reading that's walked out on doesn't leak into the next" {
  tab = open_tab("/")
  write(tab, ["THEY ARE LOVELY", "THANK YOU"])
  tab.click("Post the note")
  wait(1500ms)
  tab.press("escape")
  tab.click("Clear sentence 1")
  tab.click("Post the note")
  wait(30s)
  expect tab.texts(css(".sentence")) == ["Thank you."]
  expect tab.texts(css(".tally")) == ["1 point. The next heart is at 7."]
}

type FakeSpeaker { never_finishes: Bool = false }

FakeSpeaker is Speaker {
  fn say(self, _text: Str) {}
  fn hush(self) {}
  fn is_busy(self) -> Bool { @never_finishes }
}

test "she speaks each line and her replies, even if the voice hangs"
    with Speaker = FakeSpeaker { never_finishes: true } {
  tab = open_tab("/")
  write(tab, ["THANK YOU"])
  tab.click("Post the note")
  wait(12s)
  expect Speaker.say.calls.map(call => call.args.text)
    == ["Thank you", "How nice.", "Is there nothing on the back?"]
}

test "muting her stops her at once, and lasts" with Speaker = FakeSpeaker {} {
  tab = open_tab("/")
  write(tab, ["THANK YOU"])
  tab.click("Post the note")
  wait(1s)
  tab.click("Mute her voice")
  expect Speaker.hush.calls.size == 1
  tab.reload()
  tab.click("Post the note")
  wait(10s)
  expect Speaker.say.calls.size == 1
}

// Starts to drag a magnet with the mouse, and holds it just inside the target's left edge.
fn carry(tab: BrowserTab, magnet: Str, target: Str) {
  tab.point_at(magnet, 15.0, 15.0)
  tab.pointer_down()
  tab.point_at(css(".note h2"), 5.0, 5.0)
  tab.point_at(target, 5.0, 15.0)
}

fn placed(word: Str) -> Text { css(".placed", text: word) }

test "magnets are dragged into a sentence, along it, to another, and back to the tray" {
  tab = open_tab("/")
  tab.resize(1280, 800)
  tap_out(tab, "ARE THEY WARM")
  carry(tab, css("#tray .magnet", text: "QUITE"), placed("WARM"))
  expect tab.texts(css(".making-room")) == ["WARM"]
  tab.pointer_up()
  carry(tab, placed("THEY"), placed("ARE"))
  tab.pointer_up()
  expect line(tab, 0) == "THEY ARE QUITE WARM"

  carry(tab, placed("QUITE"), css("#line-2"))
  tab.pointer_up()
  carry(tab, placed("WARM"), css("#tray"))
  tab.pointer_up()
  expect [line(tab, 0), line(tab, 2)] == ["THEY ARE", "QUITE"]
}

test "a drag changes nothing if it's cancelled, dropped in place, or dropped off the note" {
  tab = open_tab("/")
  tab.resize(1280, 800)
  tap_out(tab, "THEY ARE WARM")
  carry(tab, placed("ARE"), css("#line-2"))
  expect tab.count(css(".in-hand")) == 1
  tab.press("escape")
  tab.pointer_up()
  for target in [placed("ARE"), css(".facts")] {
    carry(tab, placed("ARE"), target)
    tab.pointer_up()
  }

  expect line(tab, 0) == "THEY ARE WARM"
  expect tab.count(css(".in-hand")) == 0
}

test "a finger can tap a magnet or drag it" {
  tab = open_blank_tab()
  tab.add_touch_screen()
  tab.resize(1280, 800)
  tab.visit("/")
  tab.tap(css("#tray .magnet", text: "WARM"))
  tab.finger_down(css("#tray .magnet", text: "VERY"), 15.0, 15.0)
  tab.finger_move(css("#line-3"), 50.0, 15.0)
  tab.finger_move(placed("WARM"), 5.0, 15.0)
  tab.finger_up()
  expect line(tab, 0) == "VERY WARM"
}

test "the arrow keys move a magnet, which keeps the focus" {
  tab = open_tab("/")
  tap_out(tab, "WARM THEY ARE")
  tab.press_in(placed("WARM"), "right")
  tab.press("right")
  tab.press("right")
  expect line(tab, 0) == "THEY ARE WARM"
  tab.press("left")
  expect line(tab, 0) == "THEY WARM ARE"
  tab.press("down")
  expect line(tab, 1) == "WARM" and tab.is_focused(placed("WARM"))
}

test "the shelf keeps the hearts of the best truthful note" {
  tab = open_tab("/")
  post(tab, ["I HAVE NEVER SEEN SUCH SOCKS", "THEY ARE QUITE WARM"])
  tab.click("Back to the fridge")

  // This scores more, but has a lie in it. The one after it is truthful, but scores less.
  post(tab, ["YOU ARE VERY KIND", "I LOVE THE SOCKS"])
  tab.click("Back to the fridge")
  tab.click("Clear sentence 1")
  tab.click("Clear sentence 4")
  post(tab, [])

  tab.reload()
  expect tab.count(css("#open-socks .earned")) == 2 and tab.count(css("nav .earned")) == 2
  expect tab.texts(css(".goal"))
    == ["These score triple. For three hearts, score 20. Your best is 15."]
  expect tab.name_of(css(".portrait svg")) == "Aunt Hilda looks delighted"
}

test "a lie is marked on the fridge once she has caught it, and until it's mended" {
  tab = open_tab("/")
  write(tab, ["THEY ARE VERY WARM"])
  expect tab.count(css(".contradicted")) == 0
  post(tab, [])
  tab.click("Back to the fridge")
  expect tab.texts(css(".contradicted")) == ["They are quite warm, but not very."]
  expect tab.texts(css("#line-0 strong")) == ["That contradicts fact 2."]
  tab.click(placed("VERY"))
  expect tab.count(css(".contradicted")) == 0
}

test "the whole year can be played for every heart" {
  set_time_limit(180s)
  tab = open_tab("/")
  for at, present in presents {
    if at > 0 { tab.click("Next present") }
    for sentence in present.answer {
      write(tab, [sentence.map(word => word.text().replace(" ", "_")).join(" ")])
    }

    post(tab, [])
    expect face(tab) == "overjoyed"
    expect tab.count(css("dialog aside")) == (if at == 7 { 1 } else { 0 })
  }

  expect tab.is_visible("You have won 24 of the year’s 24 hearts.")
}

test "two tabs write one note, and share its magnets" {
  (one, other) = (open_tab("/"), open_tab("/"))
  tap_out(one, "I")
  tap_out(other, "LOVE")
  tap_out(one, "YOU")
  expect line(one, 0) == "I LOVE YOU" and line(other, 0) == "I LOVE YOU"
}

test "a hint stays hidden until it's asked for, and is about the present in hand" {
  tab = open_tab("/")
  tab.click(css("#open-cake"))
  tab.click("Hints")
  hint = "If you can’t say what it is, say what it is NOT."
  expect not tab.is_visible(hint)
  tab.click("To suggest that it has kept well")
  expect tab.is_visible(hint)
  tab.click("Close")
  tab.click("Rules")
  expect tab.has_text(role(:dialog), "Each magnet can be used once.")
}

test "the page fits a phone, and the next present starts at its top" {
  tab = open_tab("/")
  tab.resize(360, 700)
  post(tab, ["I HAVE NEVER SEEN SUCH QUITE WARM SOCKS"])
  expect not tab.overflows_horizontally(css(".letter"))
  tab.click("Next present")
  wait(1s)
  expect not tab.overflows_horizontally(css("html"))
  expect tab.bounding_box(css(".gift")).y > 0.0
}

test "random clicking breaks nothing" {
  set_time_limit(120s)
  open_tab("/").run_random_steps(80)
}
