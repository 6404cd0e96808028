import test_tabs { BrowserTab, css, open_blank_tab }

// Taps the tray's magnets for a sentence such as "I THINK_OF YOU".
pub fn tap_out(tab: BrowserTab, sentence: Str) {
  for word in sentence.words() { tab.click(css("#spare-{spare(tab, word)}")) }
}

// The position in the tray of an unused magnet that has this word.
pub fn spare(tab: BrowserTab, word: Str) -> Int {
  for at, printed in tab.texts(css("#tray .magnet")) {
    if printed == word.replace("_", " ")
        and tab.attribute(css("#spare-{at}"), "aria-disabled") != "true" {
      return at
    }
  }

  panic("there's no spare {word}")
}

pub fn write(tab: BrowserTab, sentences: [Str]) {
  for sentence in sentences {
    tap_out(tab, sentence)
    tab.click("Next sentence")
  }
}

pub fn line(tab: BrowserTab, index: Int) -> Text {
  tab.texts(css("#line-{index} .magnet")).join(" ")
}

pub fn lines(tab: BrowserTab) -> List<Text> { List.filled_by(4, index => line(tab, index)) }

// Posts what's on the note, and doesn't wait for it to be read aloud.
pub fn post_note(tab: BrowserTab) {
  tab.click("Post the note")
  tab.click("Skip to the end")
}

pub fn post_and_return(tab: BrowserTab) {
  post_note(tab)
  tab.click("Back to the fridge")
}

pub fn write_and_post(tab: BrowserTab, sentences: [Str]) {
  write(tab, sentences)
  post_note(tab)
}

pub fn face(tab: BrowserTab) -> Text {
  tab.name_of(css(".stage > svg")).replace("Aunt Hilda looks ", "")
}

pub fn placed(word: Str) -> Text { css(".placed", text: word) }

pub fn in_tray(word: Str) -> Text { css("#tray .magnet", text: word) }

pub fn open_screen(width: Int, height: Int, is_touch: Bool = false) -> BrowserTab {
  tab = open_blank_tab()
  if is_touch { tab.add_touch_screen() }
  tab.resize(width, height)
  tab.visit("/")
  tab
}

// Opens the page on a touch screen, scrolled down to the tray. `present` is the id of one to open.
pub fn open_phone(width: Int, height: Int, present: Str? = none) -> BrowserTab {
  tab = open_screen(width, height, is_touch: true)
  if present is some(id) { tab.click(css("#open-{id}")) }
  scroll_to_bottom(tab)
  tab
}

pub fn scroll_to_bottom(tab: BrowserTab) { tab.scroll_by(css(".door"), 0.0, 5000.0) }

// How far down the page has been scrolled, in pixels.
pub fn scrolled(tab: BrowserTab) -> F64 { -tab.bounding_box(css(".door")).y }
