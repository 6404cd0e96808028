import test_tabs { BrowserTab, css, open_tab, wait }
import ./helpers {
  in_tray, line, open_phone, open_screen, placed, scroll_to_bottom, scrolled, spare, tap_out, write,
}

with test_tabs

// Starts to drag a magnet with the mouse, and holds it just inside the target's left edge.
fn carry(tab: BrowserTab, magnet: Str, target: Str) {
  tab.point_at(magnet, 15.0, 15.0)
  tab.pointer_down()
  tab.point_at(css(".note h2"), 5.0, 5.0)
  tab.point_at(target, 5.0, 15.0)
}

test "magnets are dragged into a sentence, along it, to another, and back to the tray" {
  tab = open_tab("/")
  tab.resize(1280, 800)
  tap_out(tab, "ARE THEY WARM")
  carry(tab, in_tray("QUITE"), placed("WARM"))
  expect tab.texts(css(".making-room")) == ["WARM"]
  tab.pointer_up()
  carry(tab, placed("THEY"), placed("ARE"))
  tab.pointer_up()
  expect line(tab, 0) == "THEY ARE QUITE WARM"

  carry(tab, placed("QUITE"), css("#line-2"))
  tab.pointer_up()
  carry(tab, placed("WARM"), css("#tray"))
  tab.pointer_up()
  expect [line(tab, 0), line(tab, 2)] == ["THEY ARE", "QUITE"]
}

test "a drag changes nothing if it's cancelled, dropped in place, or dropped off the note" {
  tab = open_tab("/")
  tab.resize(1280, 800)
  tap_out(tab, "THEY ARE WARM")
  carry(tab, placed("ARE"), css("#line-2"))
  expect tab.count(css(".in-hand")) == 1
  tab.press("escape")
  tab.pointer_up()
  for target in [placed("ARE"), css(".facts")] {
    carry(tab, placed("ARE"), target)
    tab.pointer_up()
  }

  expect line(tab, 0) == "THEY ARE WARM"
  expect tab.count(css(".in-hand")) == 0
}

test "a finger can tap a magnet, or rest on it and drag it" {
  tab = open_screen(1280, 800, is_touch: true)
  tab.tap(in_tray("WARM"))
  tab.finger_down(in_tray("VERY"), 15.0, 15.0)
  wait(500ms)
  tab.finger_move(css("#line-3"), 50.0, 15.0)
  tab.finger_move(placed("WARM"), 5.0, 15.0)
  tab.finger_up()
  expect line(tab, 0) == "VERY WARM"
}

fn swipe_down(tab: BrowserTab, magnet: Str, distance: F64) {
  tab.finger_down(magnet, 15.0, 15.0)
  tab.finger_move(magnet, 15.0, 15.0 + distance)
  tab.finger_up()
}

test "a swipe down from a magnet scrolls towards the facts, and leaves the note alone" {
  set_time_limit(120s)
  tab = open_phone(390, 664)
  tab.click("Write sentence 3")
  tap_out(tab, "THEY ARE QUITE WARM")

  // The screen ends less than 250 pixels below YOU.
  for (magnet, distance) in [(placed("QUITE"), 250.0), (css("#spare-{spare(tab, "YOU")}"), 210.0)] {
    scroll_to_bottom(tab)
    before = scrolled(tab)
    swipe_down(tab, magnet, distance)
    expect line(tab, 2) == "THEY ARE QUITE WARM"
    expect before - scrolled(tab) > distance - 50.0
  }
}

test "a swipe from the tray up to a cleared line leaves it empty, with its Undo" {
  set_time_limit(120s)
  tab = open_phone(390, 664)
  tab.click("Write sentence 3")
  tap_out(tab, "THEY ARE QUITE WARM")
  tab.tap("Clear sentence 3")
  scroll_to_bottom(tab)
  tab.finger_down(in_tray("LOVE"), 15.0, 15.0)
  tab.finger_move(css("#line-2"), 100.0, 20.0)
  tab.finger_up()
  expect line(tab, 2) == ""
  tab.tap("Undo clearing sentence 3")
  expect line(tab, 2) == "THEY ARE QUITE WARM"
}

// The finger also stops for a while before it's lifted, since only a rest at the start counts.
test "a finger that moves at once only scrolls, wherever it starts and whichever way it goes" {
  set_time_limit(300s)
  (right, down) = each((0.0, 120.0), (0.0, -120.0), (90.0, 0.0), (-25.0, 40.0))
  tab = open_phone(390, 900)
  write(tab, ["THANK YOU", "THEY ARE WARM", "I LOVE"])
  tab.click("Clear sentence 2")
  scroll_to_bottom(tab)
  (desk, shown, bottom) = (tab.bounding_box(css(".desk")), tab.screen(), scrolled(tab))
  for control in tab.bounding_boxes(css(".desk button")) {
    x = control.x + control.width / 2.0 - desk.x
    y = control.y + control.height / 2.0 - desk.y
    tab.finger_down(css(".desk"), x, y)
    tab.finger_move(css(".desk"), min(x + right, desk.width), min(y + down, desk.height))
    wait(600ms)
    expect tab.count(css(".in-hand")) == 0
    tab.finger_up()
    expect tab.screen() == shown
    expect (scrolled(tab) < bottom) == (down > 0.0)
    scroll_to_bottom(tab)
  }
}

fn lift_with_finger(tab: BrowserTab, magnet: Str) {
  tab.finger_down(magnet, 15.0, 15.0)
  wait(500ms)
}

test "on a phone, the page holds still while a finger drags a magnet, and scrolls again afterwards" {
  set_time_limit(120s)
  tab = open_phone(390, 800)
  tap_out(tab, "THEY ARE WARM")
  scroll_to_bottom(tab)
  bottom = scrolled(tab)
  for (magnet, target, outcome) in [
    (in_tray("QUITE"), placed("WARM"), "THEY ARE QUITE WARM"),
    (placed("THEY"), css("#line-3"), "ARE QUITE WARM"),
  ] {
    lift_with_finger(tab, magnet)
    for stop in [css("#tray p"), target] {
      tab.finger_move(stop, 5.0, 15.0)
      expect scrolled(tab) == bottom
    }

    tab.finger_up()
    expect line(tab, 0) == outcome
  }

  swipe_down(tab, placed("THEY"), 100.0)
  expect scrolled(tab) < bottom
}

test "in a phone's window, a mouse drags with no rest" {
  tab = open_phone(390, 800)
  tap_out(tab, "THEY ARE WARM")
  carry(tab, in_tray("QUITE"), placed("WARM"))
  tab.pointer_up()
  expect line(tab, 0) == "THEY ARE QUITE WARM"
}

test "a slow tap is still a tap, though it lifts the magnet" {
  tab = open_phone(390, 800)
  tap_out(tab, "THEY ARE")
  for magnet in [in_tray("WARM"), placed("THEY")] {
    lift_with_finger(tab, magnet)
    expect tab.count(css(".in-hand")) == 1
    tab.finger_up()
  }

  expect line(tab, 0) == "ARE WARM"
}

test "a second finger doesn't scroll the page during a drag" {
  tab = open_phone(390, 800)
  bottom = scrolled(tab)
  lift_with_finger(tab, in_tray("WARM"))
  tab.finger_down(css(".note h2"), 5.0, 5.0, finger: 2)
  tab.finger_move(css(".note h2"), 5.0, 200.0, finger: 2)
  tab.finger_up(finger: 2)
  expect scrolled(tab) == bottom
}

test "a magnet that's held at the window's edge doesn't scroll the page" {
  tab = open_phone(667, 320)
  (bottom, tray) = (scrolled(tab), tab.bounding_box(css("#tray")))
  lift_with_finger(tab, in_tray("WARM"))
  tab.finger_move(css("#tray"), 100.0, 2.0 - tray.y)
  wait(2s)
  expect tab.count(css(".in-hand")) == 1 and scrolled(tab) == bottom
}

test "a finger's drag changes nothing if it's interrupted" {
  tab = open_phone(390, 800)
  tap_out(tab, "THEY ARE WARM")
  lift_with_finger(tab, placed("ARE"))
  tab.finger_move(css("#tray"), 50.0, 50.0)
  tab.cancel_touch()
  expect line(tab, 0) == "THEY ARE WARM" and tab.count(css(".in-hand")) == 0
}

test "the arrow keys move a magnet, which keeps the focus" {
  tab = open_tab("/")
  tap_out(tab, "WARM THEY ARE")
  tab.press_in(placed("WARM"), "right")
  tab.press("right")
  tab.press("right")
  expect line(tab, 0) == "THEY ARE WARM"
  tab.press("left")
  expect line(tab, 0) == "THEY WARM ARE"
  tab.press("down")
  expect line(tab, 1) == "WARM" and tab.is_focused(placed("WARM"))
}

test "Alt+Left, which is the browser's Back, doesn't move a magnet" {
  tab = open_tab("/")
  tap_out(tab, "THEY ARE WARM")
  tab.press_in(placed("WARM"), "alt+left")
  expect line(tab, 0) == "THEY ARE WARM"
}

test "an arrow moves a magnet exactly when it isn't part of a shortcut" {
  set_time_limit(120s)
  arrow = each("left", "right", "up", "down")
  tab = open_tab("/")
  tab.click("Write sentence 2")
  tap_out(tab, "THEY ARE WARM")
  for held_too in ["ctrl+", "meta+", "alt+", "ctrl+shift+", ""] {
    tab.press_in(placed("ARE"), "{held_too}{arrow}")
    expect (line(tab, 1) != "THEY ARE WARM") == held_too.is_empty()
  }
}

test "a magnet's ghost in the tray can't be tapped or dragged" {
  tab = open_tab("/")
  tab.resize(1280, 800)
  tap_out(tab, "VERY")
  tab.click("Next sentence")
  ghost = in_tray("VERY")
  tab.point_at(ghost, 15.0, 15.0)
  tab.pointer_down()
  tab.pointer_up()
  carry(tab, ghost, css("#line-2"))
  tab.pointer_up()
  expect [line(tab, 0), line(tab, 1), line(tab, 2)] == ["VERY", "", ""]
}

test "a magnet can be dropped on the second row of a sentence that wraps" {
  tab = open_tab("/")
  tab.resize(360, 1800)
  tap_out(tab, "I HAVE NEVER SEEN SUCH QUITE LOVELY SOCKS")
  expect tab.bounding_box(placed("SOCKS")).y > tab.bounding_box(placed("HAVE")).y + 30.0
  carry(tab, in_tray("WARM"), placed("SOCKS"))
  tab.pointer_up()
  expect line(tab, 0) == "I HAVE NEVER SEEN SUCH QUITE LOVELY WARM SOCKS"
}
