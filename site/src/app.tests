import test_tabs { css, open_tab }
import ./helpers { line, tap_out, write }

with test_tabs

test "tapped magnets make a sentence, and the note says what it claims" {
  tab = open_tab("/")
  tap_out(tab, "I HAVE NEVER SEEN SUCH")
  expect tab.texts(css("#line-0 .gloss")) == ["After SUCH, she expects the name of a thing."]
  tap_out(tab, "SOCKS")
  expect line(tab, 0) == "I HAVE NEVER SEEN SUCH SOCKS"
  expect tab.texts(css("#line-0 .gloss"))
    == ["This claims: you have never seen anything else like the socks."]
}

test "a magnet can't be used twice, until it's been put back" {
  tab = open_tab("/")
  write(tab, ["VERY"])
  expect tab.is_disabled(css("#tray .magnet", text: "VERY"))
  tab.click(css("#line-0 .magnet"))
  tab.click("Write sentence 3")
  tap_out(tab, "VERY")
  expect [line(tab, 0), line(tab, 1), line(tab, 2)] == ["", "", "VERY"]
}

test "clearing a sentence leaves the others, and the next magnet takes its place" {
  tab = open_tab("/")
  write(tab, ["THANK YOU", "I LOVE YOU"])
  tab.click("Clear sentence 1")
  tap_out(tab, "YOU")
  expect [line(tab, 0), line(tab, 1)] == ["YOU", "I LOVE YOU"]
}

test "the spare words that could come next are underlined" {
  tab = open_tab("/")
  tap_out(tab, "THE WARM SOCKS ARE")
  expect tab.texts(css(".fits")) == ["LOVELY", "KIND", "QUITE", "VERY"]
}

test "each present keeps its own note, even after a reload" {
  tab = open_tab("/")
  write(tab, ["THANK YOU", "THEY ARE WARM"])
  tab.click(css("#open-cake"))
  expect tab.is_visible("The dog loves it very much indeed.")
  tap_out(tab, "THE DOG")
  tab.reload()
  expect [line(tab, 0), line(tab, 1)] == ["THE DOG", ""]
  tab.click(css("#open-socks"))
  expect [line(tab, 0), line(tab, 1)] == ["THANK YOU", "THEY ARE WARM"]
}

test "the game can still be played when nothing can be saved" {
  tab = open_tab("/")
  tab.set_storage_full(true)
  tab.click(css("#open-cake"))
  tap_out(tab, "THE DOG LOVES IT")
  expect line(tab, 0) == "THE DOG LOVES IT"
}
