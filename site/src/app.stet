import ./game
import ./rules/almanac { Day }
import ./views/birthday { Birthday }
import ./views/handlebars { Handlebars }
import ./views/lists { Lists }
import ./views/map { VillageMap }
import ./views/supper { Deductions, Tally }

view Page() {
  <div class="light page">
    <header class="masthead">
      <h1>"Aunt Reads the Lane"</h1>
      <Days/>
    </header>
    <main class="table-top">
      if game.is_over { <Birthday week={game.week}/> } else { <Weekday/> }
    </main>
  </div>
}

view Days() {
  <ol class="days" aria-label="The week">
    for day in Day.all {
      is_today = day == game.day and not game.is_over
      <li aria-current={if is_today { "date" } else { "false" }}>
        {day.title}
      </li>
    }
  </ol>
}

view Weekday() {
  <div class="outdoors">
    <VillageMap/>
    if game.reading is some(reading) { <Tally reading={reading}/> } else { <Handlebars/> }
  </div>
  if game.reading is some(reading) and game.remark is some(remark) {
    <Deductions reading={reading} remark={remark}/>
  } else {
    <Lists/>
  }
}
