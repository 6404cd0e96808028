import test_tabs { css, open_tab, wait }
import ./helpers { face, in_tray, line, placed, post_note, tap_out, write, write_and_post }
import ./presents/year { presents }

with test_tabs

test "the example in README.md plays as it's shown" {
  set_time_limit(120s)
  tab = open_tab("/")
  write_and_post(tab, [
    "THANK YOU FOR THE SOCKS",
    "I HAVE NEVER SEEN SUCH SOCKS",
    "THEY ARE QUITE WARM",
    "YOU ARE VERY KIND",
  ])
  expect tab.texts(css(".remark")) == [
    "It claims nothing, since thanks are neither true nor false",
    "She hears you are grateful (+2)",
    "It claims you have never seen anything else like the socks",
    "She hears the socks are wonderfully lovely (+9, tripled)",
    "It claims the socks are quite warm",
    "She hears the socks are really warm (+6, tripled)",
    "It claims your aunt is very kind",
    "She hears your aunt is wonderfully kind (+3)",
  ]

  tab.click("Back to the fridge")
  tab.click("Clear sentence 3")
  tap_out(tab, "THEY ARE LOVELY")
  post_note(tab)
  expect tab.texts(css(".stamp")) == ["+2", "+9", "Lie", "+3"]
  expect tab.texts(css("blockquote")) == ["Fact 1: The socks are utterly hideous."]
  expect tab.count(css("#open-socks .earned")) == 3
}

test "tapped magnets make a sentence, and the note says what it claims" {
  tab = open_tab("/")
  tap_out(tab, "I HAVE NEVER SEEN SUCH")
  expect tab.texts(css("#line-0 .gloss")) == ["After SUCH, she expects the name of a thing."]
  tap_out(tab, "SOCKS")
  expect line(tab, 0) == "I HAVE NEVER SEEN SUCH SOCKS"
  expect tab.texts(css("#line-0 .gloss"))
    == ["This claims: you have never seen anything else like the socks."]
}

test "the note says what a refusal to thank her claims, and it's no lie" {
  tab = open_tab("/")
  write(tab, ["I NEVER THANK YOU"])
  expect tab.texts(css("#line-0 .gloss")) == ["This claims: you never thank your aunt."]
  post_note(tab)
  expect tab.texts(css(".remark"))
    == ["It claims you never thank your aunt", "She hears you are ungrateful (−2)"]
  expect tab.texts(css(".stamp")) == ["−2"]
}

test "a magnet can't be used twice, until it's been put back" {
  tab = open_tab("/")
  write(tab, ["VERY"])
  expect tab.is_disabled(in_tray("VERY"))
  tab.click(css("#line-0 .magnet"))
  tab.click("Write sentence 3")
  tap_out(tab, "VERY")
  expect [line(tab, 0), line(tab, 1), line(tab, 2)] == ["", "", "VERY"]
}

test "clearing a sentence leaves the others, and the next magnet takes its place" {
  tab = open_tab("/")
  write(tab, ["THANK YOU", "I LOVE YOU"])
  tab.click("Clear sentence 1")
  tap_out(tab, "YOU")
  expect [line(tab, 0), line(tab, 1)] == ["YOU", "I LOVE YOU"]
}

test "the spare words that could come next are underlined" {
  tab = open_tab("/")
  tap_out(tab, "THE WARM SOCKS ARE")
  expect tab.texts(css(".fits")) == ["LOVELY", "KIND", "QUITE", "VERY"]
}

test "WHENEVER and MOTHS are underlined on an empty line, and SOCKS isn't" {
  tab = open_tab("/")
  tab.click(css("#open-more-socks"))
  expect tab.texts(css(".fits")).join(" ") == "I I I YOU YOU THEY MOTHS THE YOUR SUCH WHENEVER"
}

test "the underlining keeps to the limits on WHENEVER, generalities and OFTEN" {
  set_time_limit(120s)
  (start, underlined) = each(
    ("WHENEVER I PLAY THEM", "I YOU THEY THE THE YOUR"),
    ("WHENEVER I PLAY THEM THEY ARE", "TUNEFUL QUITE VERY"),
    ("WHENEVER I PLAY THEM I LOVE", "YOU THEM THE THE YOUR"),
    ("I LOVE SINGING", "OFTEN VERY AND"),
    ("I LOVE THEM OFTEN", "WHENEVER AND"),
  )
  tab = open_tab("/")
  tab.click(css("#open-bagpipes"))
  tap_out(tab, start)
  expect tab.texts(css(".fits")).join(" ") == underlined
}

test "the note says exactly why she can't read a line" {
  set_time_limit(120s)
  (text, why) = each(
    ("SINGING", "To begin with, she expects someone or something, such as I or THE."),
    (
      "WHENEVER I PLAY THEM I LOVE SINGING",
      "After LOVE, she expects THE or YOUR, since a generality takes no denial, ALWAYS or WHENEVER.",
    ),
    (
      "I LOVE SINGING WHENEVER I PLAY THEM",
      "After SINGING, she expects no ALWAYS, comparison or WHENEVER, since this is a generality.",
    ),
    ("I LOVE SINGING OFTEN VERY MUCH", "After OFTEN, she expects the end of the sentence."),
    ("I THANK YOU OFTEN WHENEVER I PLAY THEM", "WHENEVER can’t go with THANK."),
    (
      "WHENEVER I PLAY THEM THANK YOU AND I LOVE THEM",
      "She can’t tell how much WHENEVER covers. A line can have AND or WHENEVER, but not both.",
    ),
  )
  tab = open_tab("/")
  tab.click(css("#open-bagpipes"))
  tap_out(tab, text)
  expect tab.texts(css("#line-0 .gloss")) == [why]
}

test "taking a magnet back chooses its line, and opening a present chooses the first" {
  tab = open_tab("/")
  write(tab, ["THANK YOU", "THEY ARE WARM"])
  tab.click(placed("THANK"))
  tap_out(tab, "KIND")
  expect line(tab, 0) == "YOU KIND"
  tab.click("Write sentence 3")
  tab.click(css("#open-cake"))
  tab.click(css("#open-socks"))
  tap_out(tab, "SOCKS")
  expect [line(tab, 0), line(tab, 1), line(tab, 2)] == ["YOU KIND SOCKS", "THEY ARE WARM", ""]
}

test "a saved choice that isn't a present opens the socks, whose draft is then kept" {
  tab = open_tab("/")
  tab.store(:local, "present", `"slippers"`)
  tab.reload()
  expect tab.texts(css(".gift figcaption")) == ["The socks"]
  expect tab.has_text("Write sentence 1", "Tap or drag the magnets. Try THANK YOU FOR THE SOCKS.")
  tap_out(tab, "THANK YOU")
  tab.reload()
  expect line(tab, 0) == "THANK YOU"
}

test "each present keeps its own note, even after a reload" {
  tab = open_tab("/")
  write(tab, ["THANK YOU", "THEY ARE WARM"])
  tab.click(css("#open-cake"))
  expect tab.is_visible(
    "The dog has tasted it and loves it very much indeed, but even he hasn’t finished it."
  )
  tap_out(tab, "THE DOG")
  tab.reload()
  expect [line(tab, 0), line(tab, 1)] == ["THE DOG", ""]
  tab.click(css("#open-socks"))
  expect [line(tab, 0), line(tab, 1)] == ["THANK YOU", "THEY ARE WARM"]
}

test "the game can still be played when nothing can be saved" {
  tab = open_tab("/")
  tab.set_storage_full(true)
  tab.click(css("#open-cake"))
  tap_out(tab, "THE DOG LOVES IT")
  expect line(tab, 0) == "THE DOG LOVES IT"
}

test "an empty note can't be posted" { expect open_tab("/").is_disabled("Post the note") }

test "the shelf keeps the hearts of the best truthful note" {
  set_time_limit(120s)
  tab = open_tab("/")
  write_and_post(tab, ["I HAVE NEVER SEEN SUCH SOCKS", "THEY ARE QUITE WARM"])
  tab.click("Back to the fridge")

  // This scores more, but has a lie in it. The one after it is truthful, but scores less.
  write_and_post(tab, ["YOU ARE VERY KIND", "I LOVE THE SOCKS"])
  tab.click("Back to the fridge")
  tab.click("Clear sentence 1")
  tab.click("Clear sentence 4")
  post_note(tab)

  tab.reload()
  expect tab.count(css("#open-socks .earned")) == 2 and tab.count(css("nav .earned")) == 2
  expect tab.texts(css(".goal"))
    == ["These score triple. For three hearts, score 20. Your best is 15."]
  expect tab.name_of(css(".portrait svg")) == "Aunt Hilda looks delighted"
}

test "scores that were saved on an earlier visit go on the shelf" {
  tab = open_tab("/")
  tab.store(:local, "records", `{"best_scores":{"socks":14,"cake":14}}`)
  tab.reload()
  expect tab.count(css("#open-socks .earned")) == 2 and tab.count(css("#open-cake .earned")) == 1
  expect tab.count(css("nav .earned")) == 3
}

test "a draft and a score from before the tray had its AND reopen as they were" {
  tab = open_tab("/")
  tab.store(:local, "present", `"cake"`)
  tab.store(:local, "drafts", `{"layouts":{"cake":[[9,2,25,22,4],[],[],[]]}}`)
  tab.store(:local, "records", `{"best_scores":{"cake":22}}`)
  tab.reload()
  expect line(tab, 0) == "THANK YOU FOR THE CAKE"
  expect tab.count(css("#open-cake .earned")) == 3
  expect not tab.is_disabled(in_tray("AND"))
}

test "AND is underlined after a sentence, and WHENEVER isn't once there's an AND" {
  tab = open_tab("/")
  tab.click(css("#open-bagpipes"))
  tap_out(tab, "THANK YOU")
  expect tab.texts(css(".fits")) == ["VERY", "AND"]
  tap_out(tab, "AND")
  expect tab.texts(css(".fits")) == ["I", "I", "THEY", "THE", "THE", "YOUR"]
  expect tab.texts(css("#line-0 .gloss")) == ["After AND, she expects another sentence."]
  tap_out(tab, "I LOVE THEM")
  expect tab.texts(css(".fits")) == ["OFTEN", "VERY", "AS", "AS"]
}

test "the whole year can be played for every heart" {
  set_time_limit(180s)
  tab = open_tab("/")
  for at, present in presents {
    if at > 0 { tab.click("Next present") }
    for sentence in present.answer {
      write(tab, [sentence.map(word => word.text().replace(" ", "_")).join(" ")])
    }

    post_note(tab)
    expect face(tab) == "overjoyed"
    expect tab.count(css("dialog aside")) == (if at == 7 { 1 } else { 0 })
  }

  expect tab.is_visible("You have won 24 of the year’s 24 hearts.")
}

test "two tabs write one note, and share its magnets" {
  (one, other) = (open_tab("/"), open_tab("/"))
  tap_out(one, "I")
  tap_out(other, "LOVE")
  tap_out(one, "YOU")
  expect line(one, 0) == "I LOVE YOU" and line(other, 0) == "I LOVE YOU"
}

test "two tabs that post at once each add their hearts, and a lie takes none away" {
  set_time_limit(120s)
  (one, other) = (open_tab("/"), open_tab("/"))
  write(one, ["I HAVE NEVER SEEN SUCH SOCKS"])
  one.click("Post the note")
  other.click(css("#open-cake"))
  write_and_post(other, ["THE DOG LOVES IT VERY MUCH"])
  other.click("Back to the fridge")

  // This would be worth two hearts, but for its last line.
  write_and_post(other, ["I HAVE NEVER TASTED SUCH CAKE", "THANK YOU", "YOUR CAKE IS FRESH"])
  expect other.texts(css(".stamp")) == ["+9", "+9", "+1", "Lie"]
  for tab in [one, other] {
    tab.reload()
    expect tab.count(css("#open-socks .earned")) == 1 and tab.count(css("#open-cake .earned")) == 1
    expect tab.count(css("nav .earned")) == 2
  }
}

test "the note and the letter both say that she can't tell whose SUCH SOCKS are" {
  tab = open_tab("/")
  tab.click(css("#open-more-socks"))
  tap_out(tab, "I WEAR")
  expect tab.texts(css(".fits")) == ["YOU", "YOU", "THEM", "THEM", "THE", "YOUR"]
  write(tab, ["SUCH SOCKS"])
  why = "She can’t tell whether SUCH means hers. Only LIKE, LOVE, HATE, THANK or a past tense can take it."
  expect tab.texts(css("#line-0 .gloss")) == [why]
  write_and_post(tab, ["I LOVE YOU DEARLY"])
  expect tab.texts(css(".stamp")) == ["Returned", "+9"]
  expect tab.texts(css("#marked-0 .remark")) == ["{why} There’s no penalty."]
  expect tab.count(css("#open-more-socks .earned")) == 1
}

test "the note says what WHENEVER can't go with" {
  tab = open_tab("/")
  tab.click(css("#open-bagpipes"))
  write(tab, ["THANK YOU WHENEVER", "THEY ARE AS TUNEFUL AS YOUR SINGING"])
  expect tab.texts(css("#line-0 .gloss")) == ["WHENEVER can’t go with THANK."]
  tab.click(placed("WHENEVER"))
  tab.click("Write sentence 2")
  tap_out(tab, "WHENEVER I PLAY THEM")
  expect tab.texts(css("#line-1 .gloss")) == ["WHENEVER can’t go with a comparison."]
}

test "the page fits a phone, and the next present starts at its top" {
  tab = open_tab("/")
  tab.resize(360, 700)
  write_and_post(tab, ["I HAVE NEVER SEEN SUCH QUITE WARM SOCKS"])
  expect not tab.overflows_horizontally(css(".letter"))
  tab.click("Next present")
  wait(1s)
  expect not tab.overflows_horizontally(css("html"))
  expect tab.bounding_box(css(".gift")).y > 0.0
}

test "random clicking breaks nothing" {
  set_time_limit(120s)
  open_tab("/").run_random_steps(80)
}
