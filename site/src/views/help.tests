import test_tabs { css, open_tab, role }

with test_tabs

const limit_on_whenever = "WHENEVER can’t go with THANK, or with a comparison."

test "a hint stays hidden until it's asked for, and is about the present in hand" {
  tab = open_tab("/")
  tab.click(css("#open-cake"))
  tab.click("Hints")
  hint = "If you can’t say what it is, say what it is NOT."
  expect not tab.is_visible(hint)
  tab.click("To suggest that it has kept well")
  expect tab.is_visible(hint)
}

test "the bagpipes' hint says what WHENEVER can't go with" {
  tab = open_tab("/")
  tab.click(css("#open-bagpipes"))
  tab.click("Hints")
  tab.click("To suggest that you’re practising")
  expect tab.has_text(role(:dialog), limit_on_whenever)
}

test "the rules give what a player couldn't guess, even straight after the hints" {
  tab = open_tab("/")
  if each(false, true) {
    tab.click("Hints")
    tab.click("Close")
  }

  tab.click("Rules")
  for rule in [
    "Each magnet can be used once.",
    "On a touch screen, hold a magnet for a moment to drag it.",
    "The cross clears a line, and Undo brings it back",
    "OFTEN and ALWAYS claim more about what you do, but not about what you feel.",
    limit_on_whenever,
    "Outside the past tense, only LIKE, LOVE, HATE and THANK (with its FOR) take an object with SUCH",
    "IT, THEY and THEM always mean the present.",
    "I LIKE IT MORE THAN YOU means “more than you do”.",
    "In a list of adjectives, NOT covers only the next one.",
    "I LOVE WARM SOCKS claims nothing about hers",
    "Join two sentences with AND.",
  ] {
    expect tab.has_text(role(:dialog), rule)
  }
}
