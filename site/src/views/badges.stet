// The small pictures that stand for errands and traffic, wherever they're mentioned.
import icons { Icon }
import ../game
import ../rules/almanac { Hours, hours }
import ../rules/clay { Vehicle }
import ../rules/clock { day_length }
import ../rules/errands { Errand, Theory }

table errand_icon(errand: Errand) -> icons.Drawing {
  :cake        => icons.cake
  :lanterns    => icons.lamp_ceiling
  :trestle     => icons.utensils
  :gramophone  => icons.disc_3
  :fiddler     => icons.music
  :buns        => icons.croissant
  :oats        => icons.wheat
  :hay         => icons.sprout
  :rope        => icons.lasso
  :barrels     => icons.barrel
  :planks      => icons.fence
  :greasepaint => icons.palette
  :tent        => icons.tent
  :drum        => icons.drum
  :pip or :dot => icons.baby
  :mrs_bunce   => icons.user_round
}

pub table vehicle_icon(vehicle: Vehicle) -> icons.Drawing {
  :bicycle   => icons.bike
  :milk_cart => icons.milk
  :post_van  => icons.mail
  :tractor   => icons.tractor
  :sheep     => icons.paw_print
}

pub table tint(theory: Theory?) -> Literal {
  some(:party)  => "#b02a5b"
  some(:goat)   => "#56701c"
  some(:raft)   => "#1f6a94"
  some(:circus) => "#a85408"
  none          => "#6b6257"
}

pub view Token(errand: Errand) {
  <span class="token" style.background-color={tint(errand.theory)}>
    <Icon name={errand_icon(errand)}/>
  </span>
}

// An errand's hours in the week that's being played, such as "until 12:00".
pub fn hours_in_words(errand: Errand) -> Text {
  Hours { opens, closes } = hours(game.week.number, errand)
  if opens > 0 { return "from {clock.show(opens)}" }
  if closes < day_length - 1 { "until {clock.show(closes)}" } else { "all day" }
}
