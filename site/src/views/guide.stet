// The premise and the rules, as the player needs them.
import ../game
import ../rules/diary { Diary, Entry }
import ../rules/errands { Theory }
import ../rules/timetables { WeekNumber }
import ../rules/ways { moves }
import ./picture { Picture }

pub view Guide(on.done) {
  <div class="guide">
    <header>
      <Picture class="portrait" subject={:aunt} aria-hidden="true"/>
      <p>
        "Your aunt's birthday is on Saturday. She is a retired detective, and the lanes are wet clay."
      </p>
    </header>
    <p>
      <b>"Get five party things to the Old Barn, and leave her believing something else."</b>
      " Each load that she deduces is a clue, so haul some red herrings too. The theory with the most clues wins, and a tie goes to the party."
    </p>
    <ul>
      <li><b>"Tread"</b>" tells her which tracks are yours."</li>
      <li>
        <b>"Depth"</b>
        " tells her the weight. But the lanterns and Pip together weigh the same as the rope."
      </li>
      <li>
        <b>"Crossings"</b>
        " tell her the time, since the later track lies on top. The times on the map say when traffic is due. Stale buns and cake weigh the same, but keep different hours."
      </li>
      <li>
        <b>"Rain"</b>
        " erases any track that isn't under trees, and "
        <b>"sheep"</b>
        " trample all that they walk over. "
        <b>"Cobbles"</b>
        " take no tracks."
      </li>
      <li>
        <b>"In doubt,"</b>
        " she takes your word, and looks for the simplest ride, with few loads and few lanes that she can't see. That can outweigh her theory. All else being equal, she favours her theory, and then a party."
      </li>
    </ul>
    <p>
      "Turn on "
      <b>"My tracks"</b>
      ", under the map, to see your ride in blue. It changes nothing that she sees."
    </p>
    if buns_start_the_goat(game.week.number) {
      <p>
        <i>
          "To start her on the goat on Monday, ride to the Bakery, take the stale buns to the Old Barn by the Green and the Mill, and come home by the Mill."
        </i>
      </p>
    }
    <button class="primary" on.click={on.done()}>"Show me the errands"</button>
  </div>
}

// Tries the tip by both roads home from the mill. The week's hours, rain or sheep may spoil it.
fn buns_start_the_goat(number: WeekNumber) -> Bool {
  ["green", "school"].all(road => {
    monday = Entry { moves: moves("bakery buns green mill barn mill {road} home"), told: none }
    (week, _) = Diary { days: [monday] }.replay(number) else return false
    week.notebook().favorite() == Theory.goat
  })
}
