// What the player plans a day from: the errands, the aunt's notebook and the traffic.
import icons { Icon }
import widgets/tabs
import ../game
import ../rules/almanac { Day, Weekday }
import ../rules/clay { Vehicle }
import ../rules/clock
import ../rules/errands { Errand, Theory, errands_for }
import ../rules/notebook { Notebook }
import ./badges { Token, hours_in_words, tint, vehicle_icon }
import ./guide { Guide }

table Leaf | title: Str {
  errands  | "Errands"
  traffic  | "Traffic"
  guide    | "How to play"
}

pub view Lists() {
  var chosen: Leaf? = none
  live leaf = @chosen else (if game.day.weekday == :monday { Leaf.guide } else { Leaf.errands })

  <aside class="sheet lists">
    <tabs.Tabs
      id="lists"
      aria-label="Lists"
      items={Leaf.all}
      selected={@leaf}
      on.select={@chosen = value}
    >
      view label(item) { {item.title} }
    </tabs.Tabs>
    <tabs.Panel id="lists">
      match @leaf {
        :errands => {
          for theory in Theory.all { <Group theory={theory} notebook={game.week.notebook()}/> }
          <Group theory={none} notebook={game.week.notebook()}/>
        }
        :traffic => <Traffic key={game.day}/>
        :guide => <Guide on.done={@chosen = :errands}/>
      }
    </tabs.Panel>
  </aside>
}

view Group(theory: Theory?, notebook: Notebook) {
  <section class="group" style.border-color={tint(theory)}>
    if theory is some(it) {
      <header>
        <h3 style.color={tint(theory)} class.struck={notebook.struck_out.has(it)}>
          if it == :party { "Your surprise party" } else { {it.title} }
        </h3>
        <span class="theory-status">{theory_status(notebook, it)}</span>
      </header>
      if it.shunned is some(lane) {
        <p>"From the day of its first clue, leave no track in {lane.title}."</p>
      } else {
        <p>"Get all five to the barn by Friday."</p>
      }
    } else {
      <h3>"Innocent lifts"</h3>
    }
    <ul>
      for errand in errands_for(theory) {
        <Row errand={errand} is_noted={notebook.clues.has(:errand(errand))}/>
      }
    </ul>
  </section>
}

pub fn theory_status(notebook: Notebook, theory: Theory) -> Text {
  if notebook.struck_out.has(theory) { return "struck out" }
  clues = notebook.support(theory).with_noun("clue", "clues")
  if notebook.favorite() == theory { "her theory, {clues}" } else { clues }
}

view Row(errand: Errand, is_noted: Bool) {
  <li>
    <Token errand={errand}/>
    "{errand.title} "
    <small>"+{errand.weight}"</small>
    if is_noted { <mark>"noted"</mark> }
    <small class="where">
      if game.load.has(errand) {
        <b>"on the bicycle"</b>
      } else if game.stored.has(errand) {
        <b>"✓ at {errand.destination.phrase}"</b>
      } else if errand.theory is none {
        "{errand.source.title} to {errand.destination.title}, {hours_in_words(errand)}"
      } else {
        "{errand.source.title}, {hours_in_words(errand)}"
      }
    </small>
  </li>
}

view Traffic() {
  var weekday = game.day.weekday

  live day = Day(game.week.number, @weekday)

  <header class="forecast">
    <select aria-label="Day" value={edit @weekday}>
      for choice in Weekday.all { <option value={choice.name}>{choice.title}</option> }
    </select>
    <span id="forecast">
      if @day.shower() is some(time) { "A shower at {clock.show(time)}" } else { "Dry all day" }
    </span>
  </header>
  for vehicle in Vehicle.all {
    passings = @day.traffic().filter(passing => passing.track.vehicle == vehicle)
    if passings.is_empty() { continue }
    <section class="group">
      <h3><Icon name={vehicle_icon(vehicle)}/>" The {vehicle.title}"</h3>
      <p>
        if vehicle == :sheep {
          "They trample out every earlier track."
        } else {
          "Leaves {vehicle.tread}."
        }
      </p>
      <ul>
        for passing in passings key passing.time {
          <li class.struck={@day == game.day and passing.time < game.ride.rider.time}>
            {passing.track.lane.title}
            <small class="where">{clock.show(passing.time)}</small>
          </li>
        }
      </ul>
    </section>
  }
  <p class="footnote">
    "She knows all these times. If you set off at the same time as the traffic, it goes first, and your track lies on top."
  </p>
}
