// The village's buildings. Each is drawn about the middle of its doorstep.
import browser
import ../rules/village { Place }
import ./layout { Point }
import ./paint { Pen, circle, ink, oval, paper, placed, shape, stroke }

const timber = "#6b4a2f"
const slate = "#66737f"
const brick = "#c0694a"
const stone = "#cfc8b4"

pub table site(place: Place) -> Point {
  :home    => Point(56, 566)
  :bakery  => Point(80, 282)
  :green   => Point(600, 432)
  :school  => Point(462, 566)
  :stores  => Point(296, 88)
  :church  => Point(530, 252)
  :mill    => Point(762, 640)
  :station => Point(590, 66)
  :barn    => Point(945, 400)
  :farm    => Point(938, 136)
}

pub fn draw_building(pen: Pen, place: Place) {
  placed(pen, site(place), 1.0, () => {
    if place != :green { oval(pen, Point(4, 0), 100, 14, "#2d401c38") }
    match place {
      :home => cottage(pen)
      :bakery => shop(pen, "#f2d9b0", "#c8475a")
      :stores => shop(pen, "#e3e0cf", "#3d7a66")
      :green => pond(pen)
      :school => school(pen)
      :church => church(pen)
      :mill => mill(pen)
      :station => station(pen)
      :barn => barn(pen)
      :farm => farm(pen)
    }
  })
}

fn windows(pen: Pen, lefts: [Int], top: Int) {
  for left in lefts {
    shape(pen, "M{left} {top} h10 v11 h-10 z", "#fbe6a2")
    stroke(pen, "M{left + 5} {top} v11 m-5 -6 h10", ink, 0.7)
  }
}

fn door(pen: Pen, left: Int, color: Str) { shape(pen, "M{left} 0 v-14 q6 -8 12 0 v14 z", color) }

fn cottage(pen: Pen) {
  shape(pen, "M16 -48 v-17 h9 v17 z", brick)
  shape(pen, "M-34 0 v-32 h68 v32 z", paper)
  shape(
    pen,
    "M-41 -26 q3 -28 16 -30 h50 q13 2 16 30 q-20 3 -31 -1 q-10 -8 -20 0 q-11 4 -31 1",
    "#d6b25e",
  )
  stroke(pen, "M-29 -49 q7 6 14 0 q7 6 15 0 q7 6 15 0 q7 6 14 0", "#9c7a35", 1.2)
  windows(pen, [-26, 16], -20)
  door(pen, -6, "#5b3f86")
}

fn shop(pen: Pen, wall: Str, awning: Str) {
  shape(pen, "M-24 -56 v-14 h8 v14 z", brick)
  shape(pen, "M-32 0 v-46 h64 v46 z", wall)
  shape(pen, "M-37 -45 l10 -18 h54 l10 18 z", "#a5533c")
  windows(pen, [-22, 12], -42)
  shape(pen, "M-26 -5 v-15 h32 v15 z", "#fbe6a2")
  door(pen, 13, awning)
  for stripe in 0..7 {
    shape(
      pen,
      "M{stripe * 10 - 35} -28 h10 v7 q-5 6 -10 0 z",
      if stripe % 2 == 0 { awning } else { paper },
    )
  }
}

fn pond(pen: Pen) {
  shape(pen, "M-40 -6 q4 -20 40 -18 q44 0 46 20 q-2 20 -42 18 q-44 0 -44 -20", "#8dbcc4")
  for at in [Point(-10, -6), Point(16, 4)] {
    placed(pen, at, 1.0, () => {
      shape(pen, "M-7 -4 q4 2 8 0 q-2 -7 3 -7 q3 0 3 3 l3 1 l-4 1 q3 8 -5 8 q-7 0 -8 -6", "#fff")
    })
  }
}

fn school(pen: Pen) {
  shape(pen, "M-6 -46 v-12 l6 -8 l6 8 v12 z", paper)
  shape(pen, "M-36 0 v-28 h72 v28 z", brick)
  shape(pen, "M-40 -27 l8 -18 h64 l8 18 z", slate)
  shape(pen, "M-14 0 v-32 l14 -16 l14 16 v32 z", "#d07d5b")
  shape(pen, circle(0, -31, 5), paper)
  windows(pen, [-30, 20], -21)
  door(pen, -6, "#35608a")
}

fn church(pen: Pen) {
  shape(pen, "M-40 0 v-26 h54 v26 z", stone)
  shape(pen, "M-44 -25 l9 -18 h49 v18 z", slate)
  shape(pen, "M12 0 v-54 h26 v54 z", "#ddd6c2")
  shape(pen, "M9 -54 l16 -36 l16 36 z", slate)
  shape(pen, circle(25, -41, 6), paper)
  stroke(pen, "M25 -45 v4 h3", ink, 1.0)
  for left in [-33, -18, -3] { shape(pen, "M{left} -7 v-9 l4 -5 l4 5 v9 z", "#7d9fc4") }
  door(pen, 19, timber)
}

fn mill(pen: Pen) {
  shape(pen, "M-32 0 v-44 l24 -20 l24 20 v44 z", "#efe6d0")
  shape(pen, "M-37 -42 l29 -27 l29 27 l-4 3 l-25 -22 l-25 22 z", timber)
  windows(pen, [-13], -44)
  door(pen, -22, timber)
  stroke(pen, circle(28, -12, 19), ink, 6.0)
  stroke(pen, circle(28, -12, 19), "#96693f", 4.0)
  stroke(pen, "M9 -12 h38 m-19 -19 v38 m-13 -32 l26 26 m0 -26 l-26 26", timber, 2.2)
}

fn station(pen: Pen) {
  shape(pen, "M-42 0 v-28 h84 v28 z", brick)
  shape(pen, "M-48 -27 l10 -15 h76 l10 15 z", slate)
  shape(pen, "M-48 -28 h96 v4 {"l-4 4 l-4 -4 ".repeat(12)} z", paper)
  shape(pen, circle(0, -42, 7), paper)
  stroke(pen, "M0 -47 v5 l3 2", ink, 1.0)
  windows(pen, [-35, -20, 10, 25], -16)
  door(pen, -6, "#3d7a66")
}

fn barn(pen: Pen) {
  shape(pen, "M-40 0 v-38 l14 -22 l26 -12 l26 12 l14 22 v38 z", "#9c4434")
  stroke(pen, "M-30 0 v-52 M-20 -34 v-28 M20 -34 v-28 M30 0 v-52", "#7c3226", 1.0)
  stroke(pen, "M-43 -35 l16 -26 l27 -12 l27 12 l16 26", "#4a382c", 5.0)
  shape(pen, "M-19 0 v-33 h38 v33 z", "#7c3226")
  stroke(pen, "M-18 -1 v-31 h36 v31 z l36 -31 m-36 0 l36 31 M0 -1 v-31", paper, 1.6)
  windows(pen, [-5], -56)
}

fn farm(pen: Pen) {
  shape(pen, "M18 0 q0 -34 17 -36 q17 2 17 36 z", "#e0bf62")
  shape(pen, "M-30 -50 v-14 h8 v14 z", brick)
  shape(pen, "M-36 0 v-38 h58 v38 z", stone)
  shape(pen, "M-41 -37 l10 -19 h48 l10 19 z", "#a5533c")
  windows(pen, [-30, 6], -31)
  door(pen, -13, "#3d7a66")
}
