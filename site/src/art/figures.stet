// People and animals, for the frescoes and for the court. Each one faces east.
import ./pen { Pen }
import ./pigments { blue, lime, ochre, pale_blue, soot }

pub const tanned = "#9c3d22"

// An acrobat's pose, as paths around the hips.
pub type Pose { limbs: Text, torso: Text, kilt: Text, hair: Text, head: (F64, F64) }

pub const backbend = Pose {
  limbs: "M -3 -4 L -13 -1 -19 9 -22 10 M -3 -4 L -11 2 -13 13 -16 14 M 9 -2 L 11 6 10 14 M 10 -2 L 15 5 16 13",
  torso: "M -2 -6 Q 6 -10 13 -4 L 8 1 Q 4 -4 -2 -3 Z",
  kilt: "M 0 -6.5 V -2 L -7 2 -9 -5 Z",
  hair: "M 17 0 q 5 3 3 7 t 2 7",
  head: (15.5, -1.0),
}

pub const reaching = Pose {
  limbs: "M 0 1 L 3 10 2 20 H 5 M 0 1 L -2 11 -7 19 -5 20 M 2 -10 L 9 -12 15 -17 M 0 -10 L 8 -8 15 -11",
  torso: "M -1.5 0 L -4 -12 H 4.5 L 1.5 0 Z",
  kilt: "M -2.2 -1.5 H 2.2 L 5 7 -4 5 Z",
  hair: "M -1.5 -17 q -5 2 -4 6 t -3 6",
  head: (0.5, -16.0),
}

pub fn draw_acrobat(pen: Pen, pose: Pose, skin: Str) {
  pen.stroke(skin, 2.6, pose.limbs)
  pen.fill(skin, pose.torso)
  pen.fill(ochre, pose.kilt)
  pen.stroke(soot, 1.3, pose.hair)
  draw_head(pen, skin, pose.head.0, pose.head.1)
}

pub fn draw_head(pen: Pen, skin: Str, x: F64, y: F64) {
  pen.disc(soot, x - 0.7, y - 0.7, 3.4)
  pen.disc(skin, x + 0.6, y + 0.4, 2.6)
}

// A bull in the flying gallop. Its legs are gathered at a `stride` of 0, and stretched out at 1.
pub fn draw_bull(pen: Pen, hide: Str, patches: Str, stride: F64) {
  for lag in [0.0, 7.0] {
    reach = stride * 20.0 - lag
    drop = 26.0 - stride * 7.0 + lag * 0.3
    pen.stroke(hide, 6.5, "M 17 6 L {20.0 + reach * 0.5} 15 M -26 1 L {-22.0 - reach * 0.6} 13")
    pen.stroke(hide, 3.4, "M {20.0 + reach * 0.5} 15 L {19.0 + reach * 1.1} {drop}")
    pen.stroke(hide, 3.4, "M {-22.0 - reach * 0.6} 13 L {-24.0 - reach * 1.1} {drop}")
  }

  pen.stroke(hide, 1.8, "M -31 -6 C -41 -8 -36 -18 -46 -17")
  back = "M -30 -8 C -18 -13 -6 -7 6 -13 C 14 -19 25 -17 32 -9 L 38 -4 42 7 Q 39 11 35 9"
  pen.fill(hide, back + " L 28 4 C 25 11 18 14 10 13 C 0 12 -10 6 -18 7 C -28 9 -36 0 -30 -8 Z")
  pen.fill(
    patches,
    "M -24 -8 q 8 -2 13 0 q 0 8 -6 6 q -6 4 -7 -6 M 6 -11 q 8 -6 14 -3 q 1 9 -5 8 q -7 4 -9 -5",
  )
  pen.fill(patches, "M -6 8 q 0 -8 6 -6 q 7 -2 9 9 Z")
  pen.stroke(lime, 1.9, "M 33 -7 C 43 -6 46 -11 45 -19 M 31 -9 C 38 -10 40 -14 38 -20")
  pen.disc(lime, 35, -1.5, 1.3)
}

pub fn draw_dolphin(pen: Pen) {
  pen.fill(
    blue,
    "M 24 5 L 18 1 Q 13 -7 3 -7 L -4 -13 -4 -6 Q -14 -3 -19 6 L -27 6 -21 10 -20 16 -16 8 Q 0 0 17 5 Z",
  )
  pen.stroke(pale_blue, 2.2, "M -14 7 Q 1 0 17 4.5")
  pen.stroke(ochre, 1, "M -15 5 Q 0 -4 15 2")
  pen.disc(lime, 14, -0.5, 0.9)
}
