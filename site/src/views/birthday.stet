// Saturday, when the barn is opened and the week's two versions are compared.
import ../game
import ../rules/errands { Errand, Theory }
import ../rules/record { ending_of, next_to_win }
import ../rules/week { Week }
import ../shelf
import ../supper/remark { named }
import ./picture { Picture }

pub view Birthday(week: Week) {
  live standings = shelf.standings()

  <div class="outdoors">
    <Picture
      id="barn"
      class="barn"
      subject={:birthday(week.stored(), week.outcome() is :surprised(_))}
      role="img"
      aria-label="The barn on her birthday"
    />
    <section class="sheet finale">
      <p id="last-words">"“{last_words(week)}”"</p>
    </section>
  </div>
  <aside class="sheet summing-up">
    <h2 id="outcome" tabindex="-1" autofocus>{ending_of(week).title}</h2>
    <p id="score">{score(week)}</p>
    <ol>
      for evening in week.evenings key evening.reading.evidence.day.weekday {
        <li>
          <h3>{evening.reading.evidence.day.weekday.title}</h3>
          <p>"You carried {or_nothing(evening.ride.rider.taken)}."</p>
          <p class="hers">"She read {or_nothing(evening.reading.account.rider.taken)}."</p>
        </li>
      }
    </ol>
    <footer>
      <button class="primary" on.click={game.start_over()}>"Play the week again"</button>
      if next_to_win(week.number, @standings.all) is some(next) {
        <a class="button" href="?week={next}">"Go on to week {next}"</a>
      }
    </footer>
  </aside>
}

fn or_nothing(errands: [Errand]) -> Text {
  if errands.is_empty() { "nothing" } else { named(errands) }
}

fn score(week: Week) -> Text {
  clues = week.notebook().support(:party).with_noun("clue", "clues")
  "You fetched {week.stored().count(errand => errand.theory == Theory.party)} of the 5 things, and she found {clues} to the party."
}

fn last_words(week: Week) -> Text {
  match week.outcome() {
    :surprised(theory) => "But where is the {theory.name}? I had it all worked out! Thirty-one years at the Yard, and I have been led up the lane by a child on a bicycle. I have never been so proud."
    :guessed => "Good heavens, a party! There, I have been practising that. It was all in the clay, my dear. Next year, give me something else to think about."
    :peeked => "I confess that I came and looked last night. You left me with no theory at all, and a detective can't sleep on that. Next year, try a red herring."
    :unready => "For me? How very dear of you. It lacks only {named(week.missing())}. We shall manage, and next year you will know the lanes better."
  }
}
