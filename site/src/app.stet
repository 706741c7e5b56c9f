import ./game
import ./rules/almanac { Day }
import ./views/handlebars { Handlebars }
import ./views/lists { Lists }
import ./views/map { VillageMap }
import ./views/supper { Deductions, Tally }

view Page() {
  <div class="light page">
    <header class="masthead">
      <h1>"Aunt Reads the Lane"</h1>
      <ol class="days" aria-label="The week">
        for day in Day.all {
          <li aria-current={if day == game.day { "date" } else { "false" }}>
            {day.title}
          </li>
        }
      </ol>
    </header>
    <main class="table-top">
      <div class="outdoors">
        <VillageMap/>
        if game.reading is some(reading) { <Tally reading={reading}/> } else { <Handlebars/> }
      </div>
      if game.reading is some(reading) and game.remark is some(remark) {
        <Deductions reading={reading} remark={remark}/>
      } else {
        <Lists/>
      }
    </main>
  </div>
}
