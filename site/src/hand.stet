// Moves magnets by dragging, and by the arrow keys. A drag changes nothing until it's dropped.
import browser
import page
import extra/sortable/dragging { Point }
import ./chosen
import ./rules/board { LineIndex, line_count }
import ./writing

pub type Landing = tray | line(LineIndex, before: Size?)

pub var held: Size? = none
pub var landing: Landing? = none

live drag =
  dragging.drag<Size>(on.lift: lift(value), on.follow: aim(), on.drop: drop(), on.cancel: let_go())

pub live pointer = @drag.pointer

// A mouse lifts a magnet by moving. A finger has to rest on it first, or else it's scrolling.
pub fn press(magnet: Size, event: PointerEvent) { @drag.begin(magnet, event.handle) }

fn lift(magnet: Size) {
  @held = magnet

  // Otherwise a magnet that's dropped where it started would be clicked as well.
  @drag.capture_in(document.element("section#tray"))
  aim()
}

fn aim() { @landing = landing_at(@drag.pointer) }

fn drop() {
  aim()
  match (@held, @landing) {
    (some(magnet), some(:line(line, before))) => writing.place(magnet, line, before: before)
    (some(magnet), some(:tray)) => writing.put_back(magnet)
    else => {}
  }

  let_go()
}

pub fn let_go() {
  @drag.stop()
  @held = none
  @landing = none
}

// The magnet in hand belongs to one present's tray, and a second finger could choose another.
task let_go_between_presents {
  restart on chosen.present.id

  let_go()
}

fn landing_at(point: Point) -> Landing? {
  if is_over("#tray", point) { return :tray }

  for line in 0..line_count {
    if is_over("#line-{line}", point) { return :line(line, magnet_after(point, line)) }
  }

  none
}

fn is_over(selector: Str, point: Point) -> Bool {
  box = page.rect(selector) else return false
  box.x <= point.x <= box.x + box.width and box.y <= point.y <= box.y + box.height
}

// The first magnet that follows the point in reading order. A long sentence wraps, so this goes by
// the row that's nearest to the point.
fn magnet_after(point: Point, line: LineIndex) -> Size? {
  boxes = writing.magnets.magnets_on(line)
    .filter_map(magnet => (magnet, try page.rect("#placed-{magnet}")))
  (_, nearest) = try boxes.min_by(((_, box)) => (box.y + box.height / 2.0 - point.y).abs())

  for (magnet, box) in boxes {
    rows_below = ((box.y - nearest.y) / box.height).round()
    is_after = rows_below > 0.0 or (rows_below == 0.0 and point.x < box.x + box.width / 2.0)
    if is_after and magnet != @held { return magnet }
  }

  none
}

// Left and right swap a magnet with its neighbour, and up and down move it to another line.
pub fn nudge(magnet: Size, event: KeyEvent) {
  // These are the browser's shortcuts, such as Back.
  if event.alt or event.ctrl or event.meta { return }

  line = writing.magnets.line_of(magnet) else return
  row = writing.magnets.magnets_on(line)
  at = row.find(magnet) else return
  match event.key {
    "ArrowLeft" => if at > 0 { writing.place(magnet, line, before: row[at - 1]) }
    "ArrowRight" => writing.place(magnet, line, before: row.get(at + 2))
    "ArrowUp" => if line > 0 { writing.place(magnet, line - 1) }
    "ArrowDown" => if line + 1 < line_count { writing.place(magnet, line + 1) }
    else => return
  }

  event.prevent_default()
  Window.focus("placed-{magnet}")
}
