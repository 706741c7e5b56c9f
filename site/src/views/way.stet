// "Show me a way": five days' rides in words, which win the week that's being played.
import icons { Icon }
import ../game
import ../rules/almanac { Weekday }
import ../rules/clock
import ../rules/diary { Entry }
import ../rules/ride { Move }
import ../rules/ways { way_to_win }
import ../supper/remark { listed, named }

pub view Way() {
  var is_open = false

  <section class="sheet way" aria-label="A way to win">
    <button class="ghost" aria-expanded={@is_open} on.click={@is_open = not @is_open}>
      <Icon name={icons.signpost}/>"Show me a way"
      <Icon name={if @is_open { icons.chevron_up } else { icons.chevron_down }}/>
    </button>
    if @is_open {
      <div class="way-days" role="group" aria-label="The five days" tabindex="0" autofocus>
        <p>"From Monday morning, this wins week {game.week.number}."</p>
        for i, entry in way_to_win(game.week.number) key i {
          <h3>{Weekday.all[i].title}</h3>
          <ol>
            for step in directions(entry) key step.when {
              <li><b>"{step.when} "</b><span>{step.words}</span></li>
            }
          </ol>
        }
      </div>
    }
  </section>
}

data Step { when: Text, words: Text }

// A new step begins wherever there's something to take, and at each end of a wait.
fn directions(entry: Entry) -> List<Step> {
  moves = entry.moves
  var steps = List<Step>(), start = 0
  for end in 1..=moves.size {
    if moves.get(end) is some(next) and continues(moves[start], next) { continue }
    steps.push(Step { when: clock.show(start), words: describe(moves[start..end], end) })
    start = end
  }

  if moves.is_empty() {
    steps.push(Step { when: clock.show(0), words: "Stay in all day." })
  }

  story = if entry.told is some(it) { "Say that you took {it.phrase}." } else { "Say nothing." }
  steps + [Step { when: "Supper", words: story }]
}

fn continues(first: Move, next: Move) -> Bool {
  match next {
    :wait => first == :wait
    :ride(_, taking) => first != :wait and taking.is_empty()
  }
}

fn describe(moves: [Move], end: Int) -> Text {
  :ride(_, taking) = moves[0] else {
    times = if moves.size == 1 { "once" } else { "{moves.size} times" }
    return "Wait {times}, until {clock.show(end)}."
  }

  stops =
    listed(moves.filter_map(move => if move is :ride(to, _) { some("{to.phrase}") } else { none }))
  if taking.is_empty() { "Ride to {stops}." } else { "Take {named(taking)}, and ride to {stops}." }
}
