// The inside of the barn on Saturday, with whatever was really brought there.
import browser
import ../rules/errands { Errand }
import ./aunt { draw_aunt, draw_cake }
import ./figures { draw_vehicle, skin }
import ./layout { Point, map_height, map_width }
import ./paint { Pen, caption, circle, disc, fill, ink, oval, paper, placed, shape, stroke }

pub fn draw_birthday(pen: Pen, stored: [Errand], is_surprised: Bool) {
  barn(pen)
  banner(pen)
  if stored.has(:lanterns) { lanterns(pen) }
  if stored.has(:fiddler) { placed(pen, Point(880, 590), 2.6, () => fiddler(pen)) }
  if stored.has(:trestle) { placed(pen, Point(570, 590), 2.6, () => trestle(pen)) }

  // With no table, things have to go on the floor.
  top = if stored.has(:trestle) { 470.0 } else { 590.0 }
  if stored.has(:cake) { placed(pen, Point(485, top), 1.7, () => draw_cake(pen)) }
  if stored.has(:gramophone) { placed(pen, Point(680, top), 2.2, () => gramophone(pen)) }
  placed(pen, Point(145, 560), 2.3, () => standing_aunt(pen, is_surprised))
  placed(pen, Point(320, 650), 4.0, () => draw_vehicle(pen, :bicycle, []))
}

fn barn(pen: Pen) {
  fill(pen, "M0 0 H{map_width} V{map_height} H0 z", "#553723")
  for board in 0..20 { stroke(pen, "M{board * 52} 0 V520", "#422a1a", 3.0) }
  stroke(pen, "M0 40 H1000 M0 170 L150 40 M1000 170 L850 40", "#38231a", 26.0)
  fill(pen, "M0 520 H{map_width} V{map_height} H0 z", "#a9854c")
  for straw in 0..120 {
    stroke(
      pen,
      "M{straw * 137 % 1000} {530 + straw * 53 % 145} l22 {straw % 9 - 4}",
      "#d6b25e",
      2.0,
    )
  }

  fill(pen, "M40 520 V210 H250 V520 z", "#f3cf9a")
  fill(pen, "M40 520 V430 q100 -40 210 0 V520 z", "#a3b872")
  stroke(pen, "M40 514 V210 H250 V514", "#38231a", 14.0)
  fill(pen, "M47 520 H243 L420 680 H20 z", "#ffe9b030")
}

fn banner(pen: Pen) {
  stroke(pen, "M380 50 V190 M820 50 V190", "#c79a5e", 2.0)
  shape(pen, "M370 184 q230 24 460 0 v62 q-230 24 -460 0 z", paper)
  caption(pen, "Happy Birthday, Aunt", Point(600, 226), 40.0)
}

fn lanterns(pen: Pen) {
  for i in 0..9 {
    at = Point(100.0 + 100.0 * F64(i), 108.0 + 22.0 * F64(i % 2))
    stroke(pen, "M{at.x} 52 V{at.y}", "#c79a5e", 1.5)
    for ring in 0..8 { disc(pen, at, 30.0 + 8.0 * F64(ring), "#ffd9700b") }
    oval(pen, at, 54, 46, ["#f4c430", "#ef7f5a", "#f5a9b8"][i % 3])
    oval(pen, at, 24, 46, "#fff6d070")
    stroke(pen, "M{at.x - 9.0} {at.y - 23.0} h18 m0 46 h-18", ink, 4.0)
  }
}

fn trestle(pen: Pen) {
  stroke(pen, "M-62 0 l12 -40 l12 40 M38 0 l12 -40 l12 40", "#38231a", 3.5)
  shape(pen, "M-72 -46 h144 v16 {"q-9 8 -18 0 ".repeat(8)} z", "#fffaf0")
}

fn gramophone(pen: Pen) {
  shape(pen, "M-20 0 v-16 h40 v16 z", "#93613a")
  stroke(pen, "M-16 -18 h24", ink, 2.5)
  shape(pen, "M13 -16 q6 -18 -30 -14 l12 -36 q10 22 20 30 q6 8 2 20 z", "#e0b040")
  oval(pen, Point(-11, -48), 16, 39, "#8f6a1c", turn: 0.32)
}

fn fiddler(pen: Pen) {
  stroke(pen, "M-11 0 h5 v-36 M12 0 h-5 v-36", "#2f3340", 7.0)
  shape(pen, "M-15 -32 l3 -38 h24 l3 38 z", "#3d7a66")
  shape(pen, circle(0, -80, 11), skin)
  shape(pen, "M-16 -86 h6 q0 -14 10 -14 q10 0 10 14 h6 z", "#2f3340")
  stroke(pen, "M-7 -81 h3 m6 0 h3 M-5 -75 q4 3 8 0", ink, 1.0)
  stroke(pen, "M-10 -64 l-12 10 l-8 -8 M11 -64 l2 12 l-14 2", "#2f6352", 6.0)
  stroke(pen, "M-10 -67 l-26 4", ink, 2.5)
  for x in [-8.0, -17.0] { oval(pen, Point(x, -66), 13, 11, "#c9772f") }
  stroke(pen, "M0 -49 l-22 -32", paper, 1.0)
}

fn standing_aunt(pen: Pen, is_surprised: Bool) {
  stroke(pen, "M-9 -14 v12 h-4 M9 -14 v12 h4", "#2f5540", 8.0)
  shape(pen, "M-30 -57 l-3 45 h66 l-3 -45 z", "#4a3170")
  placed(pen, Point(0, -56), 1.0, () => draw_aunt(pen, is_astonished: is_surprised))
  for x in [-5.0, 5.0] { shape(pen, circle(x, -57, 5), skin) }
}
