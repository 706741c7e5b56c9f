// The controls under the map: the time, the load, and what can be done here.
import icons { Icon }
import ../game
import ../rules/clock { day_length }
import ../rules/errands { Errand, room }
import ../rules/ride { depth_with }
import ./badges { Token, hours_in_words }
import ./supper { StoryDialog }

pub view Handlebars() {
  var is_going_in = false

  live rider = game.ride.rider
  live offers =
    Errand.all.filter(errand => errand.source == @rider.place and game.is_waiting(errand))

  // Another tab may ride on or start over, and then the story is no longer about this ride.
  task stay_out {
    restart on game.day, game.ride

    @is_going_in = false
  }

  <section class="sheet handlebars" aria-label="Your bicycle" tabindex="-1">
    <div class="line">
      <h2 id="whereabouts">"{clock.show(@rider.time)} at {@rider.place.phrase}"</h2>
      <progress
        aria-label="The day, from ten to five"
        max={day_length}
        value={@rider.time}
      ></progress>
      <button class="small" disabled={not @rider.has_time_for(@rider.place)} on.click={game.wait()}>
        <Icon name={icons.hourglass}/>"Wait"
      </button>
      <button class="small" disabled={game.ride.moves.is_empty()} on.click={game.undo()}>
        <Icon name={icons.undo_2}/>"Undo"
      </button>
    </div>
    <div class="line offers">
      for errand in @offers { <Offer errand={errand}/> }
      if @offers.is_empty() { <p class="muted">{prompt()}</p> }
      if @rider.place == :home {
        <button class.primary={not game.ride.moves.is_empty()} on.click={@is_going_in = true}>
          <Icon name={icons.soup}/>"Stay in for supper"
        </button>
      }
    </div>
    <div class="line">
      <p id="load">{describe_load(game.load)}</p>
      <p role="status">{game.notice}</p>
    </div>
  </section>
  if @is_going_in { <StoryDialog on.close={@is_going_in = false}/> }
}

fn prompt() -> Str {
  rider = game.ride.rider
  if rider.time == day_length { return "It's five o'clock, and she's putting on her boots." }
  if not rider.place.neighbors().any(place => rider.has_time_for(place)) {
    return "There's no time to go out again before five."
  }

  "Choose a ringed place to ride to. Each lane takes half an hour."
}

view Offer(errand: Errand) {
  <button
    aria-label="Take {errand.phrase}"
    aria-pressed={game.taking.has(errand)}
    disabled={not game.can_choose(errand)}
    on.click={game.choose(errand)}
  >
    <Token errand={errand}/>
    "Take {errand.phrase}"
    <small>"+{errand.weight}, {hours_in_words(errand)}"</small>
  </button>
}

fn describe_load(load: [Errand]) -> Text {
  what = if load.is_empty() { "nothing" } else { load.map(errand => errand.phrase).join(" and ") }
  full = if load.size == room { ", which is all that fits" } else { "" }
  "Carrying {what}{full}. Your track is {depth_with(load).with_noun("notch", "notches")} deep."
}
