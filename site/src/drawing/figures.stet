// The child and the traffic. Each faces right, and stands on its origin.
import browser
import ../rules/clay { Vehicle }
import ../rules/errands { Errand }
import ./layout { Point }
import ./paint { Pen, circle, ink, oval, paper, placed, shape, stroke }

pub const skin = "#f2c9a0"

pub fn draw_vehicle(pen: Pen, vehicle: Vehicle, carried: [Errand]) {
  if vehicle != :sheep { oval(pen, Point(0, 0), 46, 7, "#33261c30") }
  match vehicle {
    :bicycle => cyclist(pen, carried)
    :milk_cart => milk_cart(pen)
    :post_van => post_van(pen)
    :tractor => tractor(pen)
    :sheep => flock(pen)
  }
}

fn cyclist(pen: Pen, carried: [Errand]) {
  for x in [-12.0, 12.0] { stroke(pen, circle(x, -8, 7.5), ink, 1.8) }
  stroke(pen, "M-12 -8 h10 l10 -11 h-13 z M-2 -8 l-4 -14 M12 -8 l-5 -17 h-3", "#1f6f78", 1.8)
  for i, errand in carried {
    placed(
      pen,
      if i == 0 { Point(-16, -17) } else { Point(16, -17) },
      1.0,
      () => burden(pen, errand),
    )
  }

  stroke(pen, "M-5 -23 l7 5 l-3 9", "#2f4468", 3.2)
  shape(pen, "M-9 -22 l4 -13 h7 l-1 13 z", "#f4c430")
  stroke(pen, "M-1 -32 l7 7", "#d9a514", 2.6)
  shape(pen, circle(0, -39, 5), skin)
  stroke(pen, "M2.4 -38.6 v0.3 M1 -36.4 q1 0.8 2.2 0.2", ink, 0.8)
  shape(pen, "M-5.5 -40 q1 -7 7 -6 q4 1 4 4 l4 2 z", "#c8402f")
}

fn burden(pen: Pen, errand: Errand) {
  size = 7 + 3 * errand.weight
  if errand.is_passenger() {
    shape(pen, "M-5 0 l2 {-size} h6 l2 {size} z", "#6f8fbf")
    shape(pen, circle(0, F64(-size - 4), 4.2), skin)
  } else {
    shape(pen, "M-6 0 v{-size} h12 v{size} z", "#e6cf9c")
    stroke(pen, "M0 0 v{-size} M-6 {-size / 2} h12", "#a5533c", 1.0)
  }
}

fn wheel(pen: Pen, x: F64, radius: F64, hub: Str) {
  shape(pen, circle(x, -radius, radius), "#3b3531")
  shape(pen, circle(x, -radius, radius * 0.55), hub)
}

fn milk_cart(pen: Pen) {
  for left in [-26, -17, -8] {
    shape(pen, "M{left} -16 v-9 l2 -3 v-3 h4 v3 l2 3 v9 z", "#dfe5e8")
  }

  shape(pen, "M-29 -18 h31 v8 h-31 z", "#4f86b5")
  wheel(pen, -14, 7.5, paper)
  stroke(pen, "M9 -14 l-2 14 M12 -14 l2 14 M21 -14 l-1 14 M24 -14 l3 13 M2 -15 h8", ink, 1.8)
  shape(pen, "M6 -18 q0 -5 6 -5 h9 l5 -10 l10 6 l-2 3 l-5 -1 l-3 12 h-16 q-4 0 -4 -5", "#93613a")
}

fn post_van(pen: Pen) {
  shape(pen, "M-23 -6 v-20 q0 -4 4 -4 h26 l6 11 q11 1 11 7 v6 z", "#c8322b")
  shape(pen, "M-2 -27 h7 l4 8 h-11 z", "#d5ebef")
  shape(pen, "M-18 -24 h11 v8 h-11 z l5.5 4 l5.5 -4", paper)
  for x in [-13.0, 14.0] { wheel(pen, x, 6, paper) }
}

fn tractor(pen: Pen) {
  stroke(pen, "M14 -20 v-12", ink, 2.4)
  shape(pen, "M-15 -20 l2 -12 h7 l1 12 z", "#8a6a45")
  shape(pen, circle(-9, -36, 4.5), skin)
  shape(pen, "M-14 -8 v-14 h33 q4 0 4 4 v10 z", "#3f7d44")
  wheel(pen, -12, 11.5, "#f0c53c")
  wheel(pen, 16, 6, "#f0c53c")
}

fn flock(pen: Pen) {
  for at in [
    Point(-6, -10), Point(16, -6), Point(-22, 0), Point(2, 4), Point(22, 10), Point(-12, 14),
  ] {
    placed(pen, at, 1.0, () => {
      stroke(pen, "M-4 -4 v4 M4 -4 v4", ink, 1.5)
      shape(pen, "M-8 -6 q-3 -6 3 -7 q3 -4 7 -1 q6 -1 6 5 q1 6 -6 6 q-8 2 -10 -3", "#fffaf0")
      oval(pen, Point(9, -10), 7, 5, ink, turn: 0.5)
    })
  }
}
