// The page that each of the aunt's exhibits is drawn on.
import ./layout { Point }

pub const exhibit_width = 368.0
pub const exhibit_height = 220.0

pub const whole_page = "M0 0 H{exhibit_width} V{exhibit_height} H0 z"
pub const middle = Point(exhibit_width / 2.0, exhibit_height / 2.0)
