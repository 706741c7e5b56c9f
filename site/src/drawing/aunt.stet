// The aunt, and the things that she imagines. Each stands on its origin.
import browser
import ../rules/errands { Theory }
import ./figures { skin }
import ./layout { Point }
import ./paint { Pen, caption, circle, disc, fill, ink, oval, paper, shape, stroke }

pub fn draw_aunt(pen: Pen, is_astonished: Bool = false) {
  shape(pen, "M-30 0 q2 -26 30 -28 q28 2 30 28 z", "#5b3f86")
  shape(pen, "M-11 -27 l11 15 l11 -15 z", paper)
  shape(pen, circle(0, -15, 3), "#f0cf72")
  shape(pen, circle(0, -66, 9), "#d8d6d2")
  stroke(pen, "M-17 -62 l34 -10", ink, 1.4)
  shape(pen, circle(0, -43, 18), skin)
  shape(pen, "M-19 -41 q-2 -22 19 -22 q21 0 19 22 q-6 -12 -19 -15 q-13 3 -19 15", "#d8d6d2")
  for x in [-7.5, 7.5] {
    disc(pen, Point(x * 1.5, -35), 3.2, "#e8917c80")
    shape(pen, circle(x, -43, 5.6), "#ffffff90")
    disc(pen, Point(x, -43), 1.5, ink)
  }

  stroke(pen, "M-2 -44 h4 M0 -41 l2 5 h-3 M4 -51 q4 -3 8 0", ink, 1.0)
  if is_astonished {
    oval(pen, Point(0, -30), 6, 7, "#7c3226")
  } else {
    stroke(pen, "M-5 -31 q6 2 11 -2", "#9c4434", 1.4)
  }
}

pub fn draw_theory(pen: Pen, theory: Theory?) {
  match theory {
    none => caption(pen, "?", Point(0, -40), 90.0)
    some(:party) => draw_cake(pen)
    some(:goat) => goat(pen)
    some(:raft) => raft(pen)
    some(:circus) => big_top(pen)
  }
}

pub fn draw_cake(pen: Pen) {
  shape(pen, "M-46 -5 h92 l-8 5 h-76 z", "#dfe5e8")
  shape(pen, "M-36 -5 v-28 h72 v28 z", "#d98a9f")
  shape(pen, "M-36 -33 h72 v6 {"q-6 9 -12 0 ".repeat(6)} z", "#fffaf0")
  shape(pen, "M-24 -33 v-22 h48 v22 z", "#d98a9f")
  shape(pen, "M-24 -55 h48 v5 {"q-6 9 -12 0 ".repeat(4)} z", "#fffaf0")
  for x in [-16, -2, 12] {
    shape(pen, "M{x} -55 v-14 h4 v14 z", "#7d9fc4")
    fill(pen, "M{x + 2} -70 q-6 -4 0 -12 q6 8 0 12", "#f4a930")
  }
}

fn goat(pen: Pen) {
  shape(pen, "M-52 0 q8 -10 30 -6 q30 -6 50 0 q20 -3 26 6 z", "#e0bf62")
  for x in [-30, -20, 6, 15] { shape(pen, "M{x} -28 v25 h5 l1 -25 z", "#efe9dc") }
  shape(pen, "M22 -68 q-3 -16 -18 -12 q10 1 12 14 z", "#b79a6b")
  shape(pen, "M35 -52 l1 14 l6 -14 z", "#cfc8b4")
  shape(
    pen,
    "M-33 -44 l-8 -10 l13 5 h36 l7 -19 q10 -5 16 2 l14 10 q0 7 -17 4 l-5 24 q-24 10 -52 2 q-7 -7 -4 -18",
    "#fffaf0",
  )
  shape(pen, "M18 -64 q-12 -2 -15 6 q10 2 15 -6", "#efe9dc")
  disc(pen, Point(29, -61), 1.6, ink)
  stroke(pen, "M10 -50 l16 6", "#c8402f", 3.0)
  shape(pen, circle(27, -39, 3.5), "#f0cf72")
}

fn raft(pen: Pen) {
  for x in [-30.0, 0.0, 30.0] { shape(pen, circle(x, -10, 10), "#93613a") }
  shape(pen, "M-48 -22 h96 v7 h-96 z", "#c79a5e")
  stroke(pen, "M-6 -22 v-60", ink, 2.2)
  shape(pen, "M-4 -73 q38 14 40 44 h-40 q8 -22 0 -44", "#fffaf0")
  shape(pen, "M-7 -82 l-18 5 l18 5 z", "#c8402f")
  shape(pen, "M-64 -6 {"q8 -7 16 0 ".repeat(8)} q-64 20 -128 0", "#8dbcc4")
}

fn big_top(pen: Pen) {
  for stripe in 0..8 {
    (left, color) = (stripe * 12 - 48, if stripe % 2 == 0 { "#c8402f" } else { "#fffaf0" })
    shape(pen, "M{left} 0 v-34 h12 v34 z", color)
    shape(pen, "M0 -68 L{left} -34 q6 8 12 0 z", color)
  }

  shape(pen, "M-13 0 q10 -10 13 -26 q3 16 13 26 z", ink)
  shape(pen, "M0 -68 v-15 l16 5 l-16 5", "#f0cf72")
}
