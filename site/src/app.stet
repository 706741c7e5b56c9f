import icons { Icon }
import widgets/dialog
import ./address
import ./game
import ./rules/almanac { days_of }
import ./rules/timetables { week_count }
import ./shelf
import ./views/badges { vehicle_icon }
import ./views/birthday { Birthday }
import ./views/handlebars { Handlebars }
import ./views/lists { Lists }
import ./views/map { VillageMap }
import ./views/supper { Deductions, Tally }
import ./views/way { Way }
import ./views/weeks { WeekChooser }

// Whatever the player does in a tab, it saves only the open week, and records only a finished game.
claim before shelf.save_diary(number, _) { number == game.week.number }
claim before shelf.save_record(number, _) { number == game.week.number and game.is_over }

view Page() {
  <div class="light page">
    <header class="masthead">
      <h1>"Aunt Reads the Lane"</h1>
      <WeekChooser/>
      <Days/>
      <button class="small" disabled={game.is_fresh} on.click={await start_over()}>
        "Start over"
      </button>
    </header>
    <Troubles/>
    <main class="table-top" key={game.week.number}>
      if game.is_over { <Birthday week={game.week}/> } else { <Today/> }
      if game.has_reached_saturday { <Way/> }
    </main>
    <dialog.ConfirmDialog/>
  </div>
}

fn start_over() {
  is_sure = await dialog.confirm(
    "Go back to Monday morning?",
    detail: "The barn will be empty, and so will her notebook.",
    accept: "Start the week again",
    is_destructive: true,
  )
  if is_sure { game.start_over() }
}

view Troubles() {
  if address.is_wrong {
    <div class="sheet trouble">
      <p role="alert">
        "There's no such week. They go from 1 to {week_count}, and this is week {game.week.number}."
      </p>
      <button class="small" on.click={address.dismiss()}>"Dismiss"</button>
    </div>
  }
  if shelf.has_failed {
    <p class="sheet trouble" role="alert">"Your changes couldn't be saved on this device."</p>
  }
}

view Days() {
  <ol class="days" aria-label="The week">
    for day in days_of(game.week.number) key day.weekday {
      is_today = day == game.day and not game.is_over
      <li aria-current={if is_today { "date" } else { "false" }}>
        {day.weekday.title}
        if day.shower() is not none { <span title="Rain"><Icon name={icons.cloud_rain}/></span> }
        if day.traffic().any(passing => passing.track.vehicle == :sheep) {
          <span title="Sheep"><Icon name={vehicle_icon(:sheep)}/></span>
        }
      </li>
    }
  </ol>
}

view Today() {
  <div class="outdoors">
    <VillageMap/>
    if game.reading is some(reading) { <Tally reading={reading}/> } else { <Handlebars/> }
  </div>
  if game.remark is some(remark) and game.sketch is some(sketch) {
    <Deductions remark={remark} sketch={sketch}/>
  } else {
    <Lists/>
  }
}
