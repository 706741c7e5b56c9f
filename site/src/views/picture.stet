// A canvas for any of the game's pictures, which is painted again whenever its subject changes or
// the browser has wiped it.
import browser
import ../drawing/aunt { draw_aunt }
import ../drawing/birthday { draw_birthday }
import ../drawing/exhibits { Sketch, draw_exhibit }
import ../drawing/layout { Point, map_height, map_width }
import ../drawing/paint { Pen, fresh_pen, placed, sharpness }
import ../drawing/scene { draw_day }
import ../drawing/scenery { draw_scenery }
import ../drawing/sketchpad { exhibit_width }
import ../drawing/tracing { draw_tracing }
import ../drawing/tracks { blue_rut }
import ../rules/almanac { Day }
import ../rules/errands { Errand }
import ../rules/ride { Leg }

pub type Subject =
  | scenery
  | day(Day, List<Leg>, playhead: F64, picks_out_mine: Bool)
  | tracing(route: List<Leg>, Day, spot: Point?)
  | exhibit(Sketch)
  | aunt
  | birthday(stored: List<Errand>, is_surprised: Bool)

fn Subject.size(self) -> (F64, F64) {
  match self {
    :exhibit(sketch) => (exhibit_width, sketch.height())
    :aunt => (80.0, 80.0)
    else => (map_width, map_height)
  }
}

fn Subject.draw(self, pen: Pen) {
  // The tracks reach the painters just as they were given.
  claim before draw_day(_, day, legs, _, _) {
    self is :day(given_day, given_legs, _, _) and day == given_day and legs == given_legs
  }

  claim before draw_exhibit(_, sketch) { self is :exhibit(given) and sketch.tracks == given.tracks }

  // Only the map's tracks are ever picked out, and only when the switch is on.
  claim before draw_day(_, _, _, _, picks_out) {
    self is :day(_, _, _, is_on) and picks_out == is_on
  }

  claim if self is not :day(_, _, _, true) { blue_rut never called }

  match self {
    :scenery => draw_scenery(pen)
    :day(day, legs, playhead, picks_out_mine) => draw_day(pen, day, legs, playhead, picks_out_mine)
    :tracing(route, day, spot) => draw_tracing(pen, route, day, spot)
    :exhibit(sketch) => draw_exhibit(pen, sketch)
    :aunt => placed(pen, Point(40, 80), 1.0, () => draw_aunt(pen))
    :birthday(stored, is_surprised) => draw_birthday(pen, stored, is_surprised)
  }
}

pub view Picture(subject: Subject, ...canvas) {
  var mounted: HTMLCanvasElement? = none

  // When the browser restarts its graphics, it hands the canvas back blank.
  var times_wiped = 0

  live size = subject.size()

  task paint {
    restart on subject, @mounted is none, @times_wiped

    canvas = @mounted else return

    // A change of height wipes the canvas, so that has to come first.
    if F64(canvas.height) != @size.1 * sharpness { await next_draw() }
    pen = fresh_pen(canvas) else return
    subject.draw(pen)
  }

  <canvas
    width={@size.0 * sharpness}
    height={@size.1 * sharpness}
    on.mount={
      @mounted = element
      element.on_contextrestored(_ => @times_wiped += 1)
    }
    ...
  ></canvas>
}
