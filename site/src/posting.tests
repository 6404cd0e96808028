// The marks that a posted note leaves on its lies.
import test_tabs { css, open_tab }
import ./helpers { line, placed, post_and_return, tap_out, write, write_and_post }

with test_tabs

test "a lie is marked on the fridge once she has caught it, and until it's mended" {
  tab = open_tab("/")
  write(tab, ["THEY ARE VERY WARM"])
  expect tab.count(css(".contradicted")) == 0
  post_and_return(tab)
  expect tab.texts(css(".contradicted")) == ["They are quite warm, but not very."]
  expect tab.texts(css("#line-0 strong")) == ["That contradicts fact 2."]
  tab.click(placed("VERY"))
  expect tab.count(css(".contradicted")) == 0
}

test "a lie's mark follows its words, stays with its present, and is gone after a reload" {
  set_time_limit(120s)
  tab = open_tab("/")
  write_and_post(tab, ["THEY ARE LOVELY"])
  tab.click("Back to the fridge")
  tab.click("Clear sentence 1")
  tab.click("Write sentence 3")
  tap_out(tab, "THEY ARE LOVELY")
  expect tab.texts(css("#line-2 strong")) == ["That contradicts fact 1."]
  tab.click(css("#open-cake"))
  expect tab.count(css(".contradicted")) == 0
  tab.click(css("#open-socks"))
  expect tab.texts(css("#line-2 strong")) == ["That contradicts fact 1."]
  tab.reload()
  expect line(tab, 2) == "THEY ARE LOVELY" and tab.count(css(".gloss strong, .contradicted")) == 0
}

test "a lie is marked only if it was in the latest note that was posted" {
  set_time_limit(120s)
  tab = open_tab("/")
  tap_out(tab, "THEY ARE LOVELY")
  post_and_return(tab)
  expect tab.texts(css("#line-0 strong")) == ["That contradicts fact 1."]
  tab.click("Clear sentence 1")
  tab.click("Write sentence 2")
  tap_out(tab, "THANK YOU")
  post_and_return(tab)
  tab.click("Undo clearing sentence 1")
  expect line(tab, 0) == "THEY ARE LOVELY" and tab.count(css("#line-0 strong")) == 0
}
