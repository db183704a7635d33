// Oil jars, which stand in a row on the floor and then on a shelf above it.
import ../rules/oil { JarCount }
import ./pen { Pen }

const floor_places = [60.0, 39.0, 81.0, 19.0, 101.0]
const shelf_places = [49.0, 71.0, 27.0, 93.0]

pub fn draw_jars(pen: Pen, count: JarCount) {
  for x in floor_places[..min(count, floor_places.size)] { pen.at(x, 100, () => draw_jar(pen)) }
  if count <= floor_places.size { return }

  pen.block("#5c3a26", 6, 54, 108, 3.5)
  for x in shelf_places[..count - floor_places.size] {
    pen.at(x, 54, size: 0.85, () => draw_jar(pen))
  }
}

fn draw_jar(pen: Pen) {
  body = "M -4.5 0 C -10 -10 -13 -24 -5 -31 V -34 H 5 V -31 C 13 -24 10 -10 4.5 0 Z"
  pen.blend(["#c9773f", "#a85a30", "#66331f"], (-9.0, 0.0), (10.0, 0.0), body)
  pen.stroke("#d98f54", 2.4, "M -6 -34 H 6")
  pen.stroke("#4a2418", 1, "M -8.5 -25 H 8.5 M -7.5 -10 H 7.5")
  pen.stroke("#e9c18a", 0.9, "M -8 -17.5 q 2 -4 4 0 t 4 0 t 4 0 t 4 0")
}
