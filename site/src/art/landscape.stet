// Crete: the sky, the sea, the mountains and the hill that the palace stands on.
import random
import ./pen { Pen, rectangle }
import ./pigments { blue, lime, mortar, ochre, red, stone }

// The landscape reaches this far from the court each way, which is beyond any screen's edge.
const far = 9000.0
const horizon = -240.0

pub fn draw_landscape(pen: Pen) {
  sky = ["#3f8fc4", "#4a98ca", "#5ca5d2", "#78b7dc", "#9ccbe4", "#c8e2e6", "#fdeac0"]
  pen.blend(sky, (0.0, -900.0), (0.0, horizon), rectangle(-far, -far, 2.0 * far, far))
  draw_sun(pen)
  draw_clouds(pen)
  sea = rectangle(-far, horizon, 2.0 * far, -horizon)
  pen.blend(["#2c76a3", "#63b9c2"], (0.0, horizon), (0.0, -60.0), sea)
  draw_mountains(pen)
  draw_groves(pen)
  draw_ground(pen)
}

// The sun stands over the court, which is the one part of the sky that's never built over.
fn draw_sun(pen: Pen) {
  pen.glow("255 248 215", 0, -385, 190)
  pen.disc("#fffbe6", 0, -385, 26)
}

fn draw_clouds(pen: Pen) {
  var rng = random.new(11)
  puff = "M -90 0 Q -80 -20 -52 -16 Q -38 -46 -4 -32 Q 24 -48 42 -20 Q 78 -24 92 0 Z"
  for step in 0..22 {
    side = if step % 2 == 0 { 1.0 } else { -1.0 }
    x = side * (260.0 + rng.float() * (200.0 + F64(step) * 70.0))
    pen.at(x, -370.0 - F64(step) * 55.0, size: 0.7 + rng.float() * 0.6, facing: side, () => {
      pen.blend(
        ["rgb(255 255 255 / 0.8)", "rgb(255 255 255 / 0.15)"],
        (0.0, -40.0),
        (0.0, 0.0),
        puff,
      )
    })
  }
}

// Each range has its skyline from the bay outward, and then the slopes that are in shadow.
const west_range =
  "M -20 -60 L -330 -215 -420 -252 -640 -345 -720 -322 -800 -372 -1010 -280 -1300 -330"

const west_shadows = "M -420 -252 L -470 -190 -440 -120 H -700 L -560 -230 Z M -800 -372 L -850 -270 -800 -140 H -1200 L -1010 -280 Z"
const east_range = "M 60 -60 L 400 -200 520 -285 600 -258 700 -310 930 -255 1180 -340 1500 -280"
const east_shadows = "M 520 -285 L 540 -210 490 -120 H 720 L 600 -258 Z M 700 -310 L 750 -230 730 -140 H 1050 L 930 -255 Z"

const far_hills =
  "L -1500 -150 Q -1000 -250 -620 -180 T -110 -84 H 150 Q 420 -190 760 -176 T 1500 -190"

const near_hills = "L -1400 -70 Q -900 -140 -480 -78 T 100 -56 T 800 -96 T 1500 -70"

fn draw_mountains(pen: Pen) {
  pen.fill("#aebbcd", "{west_range} -1900 -260 -2800 -380 {-far} -250 V -60 Z")
  pen.fill("#b4bfcd", "{east_range} 2600 -360 {far} -250 V -60 Z")
  for shadows in [west_shadows, east_shadows] { pen.fill("#9caac2", shadows) }
  pen.fill("#9aab8e", "M {-far} -160 {far_hills} L {far} -150 V 0 H {-far} Z")
  pen.fill("#bdb877", "M {-far} -80 {near_hills} L {far} -80 V 0 H {-far} Z")
}

fn draw_groves(pen: Pen) {
  var rng = random.new(7)
  for side in [-1.0, 1.0] {
    for step in 0..24 {
      x = side * (290.0 + F64(step) * 95.0 + rng.float() * 60.0)
      pen.at(x + 40.0, -42.0 - rng.float() * 16.0, size: 0.4, () => draw_olive(pen))
      is_cypress = rng.chance(0.45)
      pen.at(x, 0, size: 0.75 + rng.float() * 0.5, facing: side, () => {
        if is_cypress { draw_cypress(pen) } else { draw_olive(pen) }
      })
    }
  }
}

fn draw_cypress(pen: Pen) {
  pen.block("#5d4630", -2, -10, 4, 10)
  pen.fill("#46664a", "M 0 -112 C 12 -80 19 -20 6 -7 H -6 C -19 -20 -12 -80 0 -112")
  pen.fill("#38553f", "M 0 -112 C 12 -80 19 -20 6 -7 H 0 C 7 -30 4 -80 0 -112")
}

fn draw_olive(pen: Pen) {
  pen.stroke("#6b5238", 5, "M 0 -2 Q 5 -14 -1 -22 L -10 -36 M 0 -22 L 11 -36")
  for (x, y) in [(-18.0, -40.0), (17.0, -41.0), (0.0, -44.0)] { pen.disc("#71895a", x, y, 14) }
  for (x, y) in [(-10.0, -52.0), (8.0, -54.0)] { pen.disc("#8ba16d", x, y, 12) }
}

fn draw_ground(pen: Pen) {
  pen.blend(["#a9713f", "#6b4028"], (0.0, 0.0), (0.0, 260.0), rectangle(-far, 0, 2.0 * far, far))
  var rng = random.new(3)
  for _ in 0..260 {
    (x, y) = (rng.float() * 3200.0 - 1600.0, 50.0 + rng.float() * 320.0)
    pen.stroke(
      "rgb(255 225 170 / 0.13)",
      3.0 + rng.float() * 5.0,
      "M {x} {y} h {rng.float() * 12.0}",
    )
  }

  pen.block(stone, -far, 0, 2.0 * far, 11)
  pen.block(mortar, -far, 9, 2.0 * far, 2)
  draw_spiral_frieze(pen)
}

fn draw_spiral_frieze(pen: Pen) {
  pen.block(red, -far, 11, 2.0 * far, 30)
  pen.block(blue, -far, 15, 2.0 * far, 22)
  for step in -110..110 {
    pen.at(F64(step) * 30.0, 26, () => {
      pen.stroke(
        lime,
        1.6,
        "M 0 4 A 4 4 0 1 0 -4 -1 M 0 -7.5 A 7.5 7.5 0 0 0 0 7.5 C 14 7.5 16 -7.5 30 -7.5",
      )
      pen.disc(ochre, 0, 0, 1.8)
    })
  }
}
