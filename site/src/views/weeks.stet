// The header's name for the week, and the list of all thirty that it opens.
import icons { Icon }
import widgets/dialog
import ../game
import ../rules/errands { Theory }
import ../rules/record { Progress, Record, Standing }
import ../rules/timetables { WeekNumber, week_numbers }
import ../shelf
import ../supper/remark { listed }

pub view WeekChooser() {
  var is_open = false

  <button id="week" class="small" aria-haspopup="dialog" on.click={@is_open = true}>
    "Week {game.week.number}"<Icon name={icons.chevron_down}/>
  </button>
  if @is_open { <WeekList on.close={@is_open = false}/> }
}

view WeekList(on.close) {
  live standings = shelf.standings()

  <dialog.Dialog class="weeks" aria-label="The thirty weeks" on.close={on.close()}>
    <header>
      <h2>"Thirty weeks to fool her"</h2>
      <button class="small" on.click={on.close()}>"Close"</button>
    </header>
    <p>"Each has its own traffic, weather and hours, and keeps its own game."</p>
    <ol>
      for number in week_numbers {
        <Tile number={number} standing={@standings.all[number - 1]} on.choose={on.close()}/>
      }
    </ol>
  </dialog.Dialog>
}

view Tile(number: WeekNumber, standing: Standing, on.choose) {
  live is_current = number == game.week.number

  <li>
    <a
      href="?week={number}"
      class.won={standing.record.is_won()}
      aria-current={if @is_current { "page" } else { "false" }}
      autofocus={@is_current}
      on.click={on.choose()}
    >
      <b>"Week {number} "</b>
      <span>"{describe(standing.progress)} "</span>
      if standing.record.is_won() { <small>"{wins(standing.record)} "</small> }
      if standing.record.has_perfect_crime {
        <small><Icon name={icons.star}/>" Perfect crime"</small>
      }
    </a>
  </li>
}

fn describe(progress: Progress) -> Str {
  match progress {
    :not_begun => "Not begun"
    :reached(weekday) => weekday.title
    :ended(ending) => ending.title
  }
}

fn wins(record: Record) -> Text {
  "Won with {listed(Theory.all.filter(it => record.won_with.has(it)).map(it => "the {it.name}"))}"
}
