import test_tabs { BrowserTab, becomes_true, css, open_tab, wait }
import ./helpers { face, line, lines, post_note, spare, write, write_and_post }
import ./presents/year { presents }

with test_tabs

test "she reads a word at a time, and her face follows the score" {
  tab = open_tab("/")
  write(tab, [
    "THANK YOU FOR THE SOCKS",
    "I HAVE NEVER SEEN SUCH SOCKS",
    "THEY ARE QUITE WARM",
    "YOU ARE VERY KIND",
  ])
  tab.click("Post the note")
  expect face(tab) == "expectant"
  wait(1300ms)
  expect tab.texts(css(".speech")) == ["“Thank you…”"]

  for at, mood in ["unmoved", "pleased", "delighted", "overjoyed"] {
    expect becomes_true(10s, () => tab.count(css(".stamp")) == at + 1)
    expect face(tab) == mood
  }

  wait(2s)
  expect tab.texts(css(".stamp")) == ["+2", "+9", "+6", "+3"]
  expect tab.texts(css(".tally")) == ["20 points. And not one lie."]
  expect tab.count(css(".ending .earned")) == 3
  tab.click("Next present")
  expect tab.is_visible(
    "The dog has tasted it and loves it very much indeed, but even he hasn’t finished it."
  )
}

// Posts a note and lets her read it through. This gives each line's stamp, her reply and her face.
fn sit_through(tab: BrowserTab, sentences: [Str]) -> List<(Text, Text, Text)> {
  write(tab, sentences)
  tab.click("Post the note")
  expect speech(tab) == "A note! Let me see…"
  var reactions = List<(Text, Text, Text)>()
  for at in 0..sentences.size {
    expect becomes_true(10s, () => tab.count(css(".stamp")) == at + 1)
    reactions.push((tab.texts(css(".stamp"))[at], speech(tab), face(tab)))
  }

  wait(2s)
  reactions
}

fn speech(tab: BrowserTab) -> Text { tab.texts(css(".speech"))[0] }

test "her replies grow warmer with each line's score" {
  set_time_limit(120s)
  tab = open_tab("/")
  reactions = sit_through(tab, [
    "THANK YOU FOR THE SOCKS",
    "YOU ARE VERY KIND",
    "THEY ARE QUITE WARM",
    "I HAVE NEVER SEEN SUCH SOCKS",
  ])
  expect reactions == [
    ("+2", "How nice.", "unmoved"),
    ("+3", "Oh, you are sweet.", "unmoved"),
    ("+6", "I knew it!", "pleased"),
    ("+9", "Oh! Do you really think so?", "overjoyed"),
  ]
  expect speech(tab) == "Fetch my solicitor. You’re back in the will!"
  expect tab.count(css(".ending .earned")) == 3
}

test "after a lie, she stays outraged to the end" {
  tab = open_tab("/")
  expect sit_through(tab, ["THEY ARE VERY WARM", "THANK YOU", "SOCKS"]) == [
    ("Lie", "That is a fib!", "outraged"),
    ("+1", "Hmph.", "outraged"),
    ("Returned", "I can’t make that out, dear.", "outraged"),
  ]
  expect speech(tab) == "I have sent people to prison for less."
  expect tab.count(css(".earned")) == 0
}

test "she has replies for a repeat, an insult and a note that earns no heart" {
  tab = open_tab("/")
  expect sit_through(tab, ["YOU ARE VERY KIND", "YOU ARE WARM", "I HATE THE SOCKS"]) == [
    ("+3", "Oh, you are sweet.", "unmoved"),
    ("+0", "Hm. Go on.", "unmoved"),
    ("−2", "Oh. I see.", "unmoved"),
  ]
  expect speech(tab) == "Is there nothing on the back?"
  expect tab.texts(css(".tally")) == ["1 point. The next heart is at 7."]
}

test "a lie is shown with the fact that it contradicts, and earns nothing" {
  tab = open_tab("/")
  write_and_post(tab, ["THEY ARE VERY WARM", "I HAVE NEVER SEEN SUCH SOCKS"])
  expect tab.texts(css(".stamp")) == ["Lie", "+9"]
  expect tab.texts(css("blockquote")) == ["Fact 2: They are quite warm, but not very."]
  expect face(tab) == "outraged"
  expect tab.is_visible("Caught in a lie") and not tab.is_visible("Next present")
}

// `is_visible` is also true of what the letter has scrolled past.
fn is_in_sight(tab: BrowserTab, target: Str) -> Bool {
  (box, letter) = (tab.bounding_box(target), tab.bounding_box(css(".letter")))
  letter.y <= box.y and box.y + box.height <= letter.y + letter.height
}

test "on a phone, the fact against the first of four lines is in sight at the end" {
  tab = open_tab("/")
  tab.resize(375, 667)
  write_and_post(tab, [
    "THEY ARE VERY WARM",
    "I HAVE NEVER SEEN SUCH SOCKS",
    "THANK YOU FOR THE SOCKS",
    "I LOVE YOU",
  ])
  wait(1s)
  expect is_in_sight(tab, css("blockquote"))
}

test "a reading ends with the lie and its fact in sight, wherever it stands and on any screen" {
  set_time_limit(300s)
  (width, height) = each((320, 568), (700, 380), (1280, 500))
  tab = open_tab("/")
  tab.resize(width, height)
  var sentences: List<Str> = ["THANK YOU", "I LOVE YOU", "I HATE THE SOCKS"]
  sentences.insert(each(0..=3), "THEY ARE LOVELY")
  write(tab, sentences)

  for is_skipped in [true, false] {
    tab.click("Post the note")
    if is_skipped { tab.click("Skip to the end") }
    wait(20s)
    expect is_in_sight(tab, css(".sentence", text: "They are lovely."))
    expect is_in_sight(tab, css("blockquote"))
    tab.click("Back to the fridge")
  }
}

test "the fact is in sight at the end, even if a joined lie is too long to fit with it" {
  set_time_limit(120s)
  tab = open_tab("/")
  tab.resize(320, 568)
  tab.click(css("#open-cardigan"))
  write_and_post(tab, [
    "THE CARDIGAN IS NOT AS ELEGANT AS YOUR HAT AND I WILL ALWAYS LIKE IT MORE THAN THE CLOWN",
  ])
  wait(1s)
  expect is_in_sight(tab, css("blockquote"))
}

test "the letter keeps up with her on a phone, as far as the postscript" {
  set_time_limit(120s)
  tab = open_tab("/")
  tab.resize(360, 600)
  tab.click(css("#open-more-socks"))
  write(tab, [
    "THEY ARE AS LOVELY AS YOUR HAT",
    "THE MOTHS LOVE THEM",
    "I THINK_OF YOU",
    "I LOVE YOU",
  ])
  tab.click("Post the note")
  for count in 1..=4 {
    expect becomes_true(10s, () => tab.count(css(".stamp")) == count)
    wait(500ms)
    expect is_in_sight(tab, css("article:last-of-type .heard"))
  }

  wait(3s)
  expect is_in_sight(tab, css("dialog aside"))
}

test "a lie is shown with its own present's fact, even if another tab has moved on" {
  (tab, other) = (open_tab("/"), open_tab("/"))
  tab.click(css("#open-cake"))
  write(tab, ["I HAVE FINISHED IT"])
  expect tab.texts(css("#line-0 .gloss")) == ["This claims: you have finished the cake."]
  tab.click("Post the note")
  other.click(css("#open-clown"))
  wait(10s)
  expect tab.texts(css(".remark")) == ["It claims you have finished the cake"]
  expect tab.texts(css("blockquote")) == ["Fact 3: You hate it, and you haven’t finished it."]
}

test "the cake comes after the socks, even if another tab has opened the perfume" {
  (tab, other) = (open_tab("/"), open_tab("/"))
  write_and_post(tab, ["I HAVE NEVER SEEN SUCH SOCKS"])
  other.click(css("#open-perfume"))
  tab.click("Next present")
  expect tab.texts(css(".gift figcaption")) == ["The fruit cake"]
}

test "the parlour shows the same, and leads to the same present, whichever another tab opens" {
  set_time_limit(120s)
  (tab, other) = (open_tab("/"), open_tab("/"))
  write(tab, ["I HAVE NEVER SEEN SUCH SOCKS"])
  for opened in presents.reversed() {
    post_note(tab)
    undisturbed = tab.texts(css("dialog"))
    other.click(css("#open-{opened.id}"))
    expect tab.texts(css("dialog")) == undisturbed
    tab.click("Next present")
    expect tab.texts(css(".gift figcaption")) == [presents[1].name]
    tab.click(css("#open-socks"))
  }
}

test "she reads what's on the fridge, which has a magnet once even if it was saved twice" {
  tab = open_tab("/")
  (they, are, warm) = (spare(tab, "THEY"), spare(tab, "ARE"), spare(tab, "WARM"))
  (thank, you) = (spare(tab, "THANK"), spare(tab, "YOU"))
  layout = "[[{warm}], [{thank}, {you}, {you}], [], [{they}, {are}, {warm}]]"
  tab.store(:local, "drafts", `{"layouts": {"socks": ` + layout + "}}")
  tab.reload()
  expect lines(tab) == ["", "THANK YOU", "", "THEY ARE WARM"]
  post_note(tab)
  expect tab.texts(css(".sentence")) == ["Thank you.", "They are warm."]
}

test "an unreadable sentence is returned without penalty, and can be mended" {
  tab = open_tab("/")
  write_and_post(tab, ["THEY ARE LOVELY VERY", "I HAVE NEVER SEEN SUCH SOCKS"])
  expect tab.texts(css(".stamp")) == ["Returned", "+9"]
  expect tab.texts(css(".tally")) == ["9 points. The next heart is at 14."]
  tab.click("Back to the fridge")
  expect line(tab, 0) == "THEY ARE LOVELY VERY"
}

test "the blunt truth hurts, and each thing that she hears is itemized" {
  tab = open_tab("/")
  write_and_post(tab, ["I HATE THE SOCKS"])
  expect face(tab) == "hurt"
  tab.click("Back to the fridge")
  write_and_post(tab, ["THEY ARE WARM", "YOU ARE KIND AND LOVELY"])
  expect tab.texts(css(".heard")) == [
    "She hears you don’t care for the socks (−2)",
    "She hears the socks are rather warm (+3, tripled)",
    "She hears your aunt is rather kind (+1)",
    "She hears your aunt is rather lovely (+1)",
  ]
}

test "her reading says why a generality earned so little" {
  tab = open_tab("/")
  tab.click(css("#open-cake"))
  write(tab, ["THE DOG LOVES FRESH CAKE"])
  expect tab.texts(css("#line-0 .gloss")) == ["This claims: the dog loves fresh cake in general."]
  post_note(tab)
  expect tab.texts(css(".remark")) == [
    "It claims the dog loves fresh cake in general",
    "She hears the cake is a success (+1)",
    "But you only said so in general, which is worth one point at most either way, and is never tripled",
  ]
}

test "the note and her reading show both halves of a joined line" {
  tab = open_tab("/")
  write(tab, ["THE SOCKS ARE KIND AND THANK YOU"])
  expect tab.texts(css("#line-0 .gloss")) == [
    "This claims: first, the socks are kind; and second, nothing, since thanks are neither true nor false.",
  ]
  post_note(tab)
  expect tab.texts(css(".remark")) == [
    "It claims the socks are kind",
    "She hears nothing that she cares about",
    "It claims nothing, since thanks are neither true nor false",
    "She hears you are polite (+1)",
  ]
}

test "a joined line with a lie in it is shown whole, and is marked on the fridge" {
  tab = open_tab("/")
  write_and_post(tab, ["THEY ARE WARM AND I LOVE THE SOCKS"])
  expect tab.texts(css(".remark"))
    == ["It claims the socks are warm", "It claims you love the socks"]
  expect tab.texts(css("blockquote")) == ["Fact 3: You hate them, and you haven’t worn them."]
  tab.click("Back to the fridge")
  expect tab.texts(css("#line-0 strong")) == ["That contradicts fact 3."]
}

test "she says why she returns a line with both AND and WHENEVER" {
  tab = open_tab("/")
  tab.click(css("#open-bagpipes"))
  write(tab, ["THANK YOU AND I LOVE THEM WHENEVER I PLAY THEM"])
  reason = "She can’t tell how much WHENEVER covers. A line can have AND or WHENEVER, but not both."
  expect tab.texts(css("#line-0 .gloss")) == [reason]
  post_note(tab)
  expect tab.texts(css(".stamp")) == ["Returned"]
  expect tab.texts(css(".remark")) == ["{reason} There’s no penalty."]
}

test "a long joined line scores for both halves, and can be read in full on a phone" {
  set_time_limit(120s)
  tab = open_tab("/")
  tab.resize(390, 800)
  tab.click(css("#open-poems"))
  write(tab, [
    "I CANNOT PRAISE YOUR POEMS ENOUGH",
    "I HAVE NOT STOPPED_READING THEM AND I NEVER TIRED_OF THEM",
    "YOU ARE VERY KIND",
  ])
  for part in ["html", "#line-1 .magnets", "#line-1 .gloss"] {
    expect not tab.overflows_horizontally(css(part))
  }

  tab.click("Post the note")
  prose = "I have not stopped reading them and I never tired of them"
  expect becomes_true(20s, () => tab.texts(css(".speech")) == ["“{prose}…”"])
  expect not tab.overflows_horizontally(css(".stage"))
  expect becomes_true(10s, () => tab.count(css(".stamp")) == 2)
  wait(1s)
  expect is_in_sight(tab, css(".sentence", text: "{prose}."))
  expect is_in_sight(tab, css("#marked-1 > :last-child"))
  expect not tab.overflows_horizontally(css(".letter"))

  tab.click("Skip to the end")
  expect tab.texts(css(".stamp")) == ["+9", "+15", "+3"]
  expect tab.texts(css(".tally")) == ["27 points. And not one lie."]
  expect tab.count(css(".ending .earned")) == 3
}

test "a reading that's walked out on doesn't leak into the next" {
  tab = open_tab("/")
  write(tab, ["THEY ARE LOVELY", "THANK YOU"])
  tab.click("Post the note")
  wait(1500ms)
  tab.press("escape")
  tab.click("Clear sentence 1")
  tab.click("Post the note")
  wait(30s)
  expect tab.texts(css(".sentence")) == ["Thank you."]
  expect tab.texts(css(".tally")) == ["1 point. The next heart is at 7."]
}

type FakeSpeaker { never_finishes: Bool = false }

FakeSpeaker is Speaker {
  fn say(self, _text: Str) {}
  fn hush(self) {}
  fn is_busy(self) -> Bool { @never_finishes }
}

test "she speaks each line and her replies, even if the voice hangs"
    with Speaker = FakeSpeaker { never_finishes: true } {
  tab = open_tab("/")
  write(tab, ["THANK YOU"])
  tab.click("Post the note")
  wait(12s)
  expect Speaker.say.calls.map(call => call.args.text)
    == ["Thank you", "How nice.", "Is there nothing on the back?"]
}

test "muting her stops her at once, and lasts" with Speaker = FakeSpeaker {} {
  tab = open_tab("/")
  write(tab, ["THANK YOU"])
  tab.click("Post the note")
  wait(1s)
  tab.click("Mute her voice")
  expect Speaker.hush.calls.size == 1
  tab.reload()
  tab.click("Post the note")
  wait(10s)
  expect Speaker.say.calls.size == 1
}

test "she's puzzled by nonsense, but only for a moment" {
  tab = open_tab("/")
  write(tab, ["I HAVE NEVER SEEN SUCH SOCKS", "THE SOCKS ARE KIND"])
  tab.click("Post the note")
  expect becomes_true(20s, () => tab.count(css(".stamp")) == 2)
  expect face(tab) == "puzzled" and tab.is_visible("What an odd thing to say.")
  wait(2s)
  expect face(tab) == "pleased"
}

test "a second compliment on one subject only adds what's new" {
  tab = open_tab("/")
  tab.click(css("#open-more-socks"))
  write_and_post(tab, ["I LOVE YOU", "I LOVE YOU DEARLY"])
  expect tab.texts(css(".heard small")) == ["(+6, tripled)", "(+3, said before)"]
}

test "she stops talking when you leave" with Speaker = FakeSpeaker {} {
  tab = open_tab("/")
  write(tab, ["THANK YOU"])
  tab.click("Post the note")
  wait(1s)
  tab.press("escape")
  wait(10s)
  expect Speaker.hush.calls.size == 1 and Speaker.say.calls.size == 1
}
