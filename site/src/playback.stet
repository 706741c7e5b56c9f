// The map runs a little behind the game, so that each move can be watched. No rule depends on it.
import browser
import ./game
import ./rules/clock { day_length }
import ./rules/evidence { events_at, moments_per_time }

var played = 0.0

// An early supper doesn't stop the rest of the day's traffic and weather.
live time = if game.is_supper { day_length } else { game.ride.rider.time }
live target = F64(@time * moments_per_time)

pub live playhead = min(@played, @target)
pub live is_playing = @played < @target

task catch_up {
  run while @played != @target

  var last_frame = await Window.next_frame()
  loop {
    now = await Window.next_frame()
    advance(min(now - last_frame, 250.0) / 1000.0)
    last_frame = now
  }
}

fn advance(seconds: F64) {
  // Undo and a new day go back at once.
  if @played > @target or window.match_media("(prefers-reduced-motion: reduce)").matches {
    @played = @target
    return
  }

  while @played < @target and duration() == 0.0 { @played = @played.floor() + 1.0 }

  // It hurries when it's more than one move behind.
  haste = ((@target - @played) / F64(moments_per_time)).clamp(1.0, 4.0)
  next = if @played < @target { @played + haste * seconds / duration() } else { @target }
  @played = min(next, @played.floor() + 1.0)
}

// How many seconds the current moment takes to show.
fn duration() -> F64 {
  match events_at(game.day, game.ride.legs, @played.floor().to_int_clamped()).first() {
    none => 0.0
    some(:shower) => 2.2
    some(:passage(_)) => 0.65
  }
}
