// The day is counted in half hours, since that's how long any lane takes to ride.

// The child sets out at ten, and has to be home by five.
pub const day_length = 14

pub type Time = Int where 0 <= it <= day_length

// The time as the church clock shows it, such as "1:30".
pub fn show(time: Int) -> Text {
  hour = (9 + time / 2) % 12 + 1
  if time % 2 == 0 { "{hour}:00" } else { "{hour}:30" }
}

expect [0, 1, 4, 5, 6, day_length].map(show) == ["10:00", "10:30", "12:00", "12:30", "1:00", "5:00"]
