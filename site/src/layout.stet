// Measures where the plinths and their bones are in the window just now, in pixels.
import page
import extra/sortable/dragging { Point }
import ./rules/bones { Role }

// The top left corner of a bone's button, which stays put while the bone is carried.
pub fn corner_of(plinth: Int, role: Role) -> Point {
  box = page.rect(selector_of(plinth, role)) else return Point { x: 0, y: 0 }
  Point { x: box.x, y: box.y }
}

pub fn is_over_plinth(pointer: Point, plinth: Int) -> Bool {
  is_inside(pointer, page.rect("#plinth-{plinth}"))
}

pub fn is_in_place_of(pointer: Point, plinth: Int, role: Role) -> Bool {
  is_inside(pointer, place_of(plinth, role))
}

// A bone's place is its button, down to the foot of the label that hangs below it. The label goes
// with the piece, so it's measured from that.
fn place_of(plinth: Int, role: Role) -> page.Rect? {
  button = selector_of(plinth, role)
  (piece, label) = (try page.rect("{button} .piece"), try page.rect("{button} .tag"))
  page.Rect { ..try page.rect(button), height: label.y + label.height - piece.y }
}

fn selector_of(plinth: Int, role: Role) -> Text { "#plinth-{plinth} .bone.{role.name}" }

fn is_inside(pointer: Point, area: page.Rect?) -> Bool {
  box = area else return false
  box.x <= pointer.x <= box.x + box.width and box.y <= pointer.y <= box.y + box.height
}
