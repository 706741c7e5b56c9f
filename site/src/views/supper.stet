// Supper: the child's chance to tell a story, and then the aunt's deductions, one at a time.
import icons { Icon }
import widgets/dialog
import ../drawing/exhibits { Sketch }
import ../game
import ../rules/errands { Errand, Theory }
import ../rules/notebook { Reading }
import ../supper/remark { Remark, named }
import ./badges { Token, hours_in_words, tint }
import ./lists { theory_status }
import ./picture { Picture }

pub view StoryDialog(on.close) {
  var told: Errand? = none

  <dialog.Dialog class="story" aria-label="Supper" on.close={on.close()}>
    <header class="speaker">
      <Picture class="portrait" subject={:aunt} aria-hidden="true"/>
      <h2>"“And what did you carry today?”"</h2>
    </header>
    <p>
      "You may name one thing, true or not. She believes it if the tracks allow. If they don't, the fib is a clue to the party."
    </p>
    if not game.ride.rider.taken.is_empty() {
      <p id="truth"><i>"Between ourselves, it was {named(game.ride.rider.taken)}."</i></p>
    }
    if not game.ride.rider.aboard.is_empty() {
      <p id="undelivered">
        <b>
          "You haven't delivered {named(game.ride.rider.aboard)}. Whatever is still on the bicycle goes back tonight."
        </b>
      </p>
    }
    <fieldset class="stories" aria-label="Your story">
      <label>
        <input type="radio" name="story" checked={@told is none} on.change={@told = none}/>
        "Say nothing"
      </label>
      for errand in Errand.all {
        if errand.theory == Theory.party { continue }
        <label>
          <input
            type="radio"
            name="story"
            aria-label="I took {errand.phrase}"
            checked={@told == errand}
            on.change={@told = errand}
          />
          <Token errand={errand}/>
          <span>
            {errand.title}
            <small>"+{errand.weight}, {errand.source.title}, {hours_in_words(errand)}"</small>
          </span>
        </label>
      }
    </fieldset>
    <footer class="buttons">
      <button on.click={on.close()}>"Not yet"</button>
      <button class="primary" on.click={game.have_supper(@told)}>"Sit down"</button>
    </footer>
  </dialog.Dialog>
}

pub view Deductions(remark: Remark, sketch: Sketch) {
  <aside class="sheet deductions" aria-label="Supper">
    <header class="speaker">
      <Picture class="portrait" subject={:aunt} aria-hidden="true"/>
      <div class="topic">
        <small>
          "{game.day.weekday.title}'s supper, "<span>"{game.step + 1} of {game.talk.size}"</span>
        </small>
        <button
          class="small ghost onward"
          disabled={game.is_verdict}
          on.click={game.turn_to(game.talk.size - 1)}
        >
          "Skip to her theory"
        </button>
        <h2 id="heading">{remark.heading}</h2>
      </div>
    </header>
    <Picture
      id="exhibit"
      class="exhibit"
      subject={:exhibit(sketch)}
      role="img"
      aria-label="Her sketch: {remark.heading}"
    />
    // The focus stops here at her verdict, so that one Enter too many doesn't end the day.
    <p id="words" aria-live="polite" tabindex="-1" autofocus={game.is_verdict}>
      "“{remark.words}”"
    </p>
    if game.is_verdict {
      <div class="endings">
        <button on.click={game.try_again()}>
          <Icon name={icons.undo_2}/>"Try {game.day.weekday.title} again"
        </button>
        <button class="primary" on.click={game.go_to_bed()}>
          <Icon name={icons.moon}/>"Go to bed"
        </button>
      </div>
    }
    <footer class="buttons">
      <button disabled={game.step == 0} on.click={game.turn_to(game.step - 1)}>"Back"</button>
      <button
        class="primary onward"
        autofocus
        disabled={game.is_verdict}
        on.click={game.turn_to(game.step + 1)}
      >
        "Go on, Aunt"
      </button>
    </footer>
  </aside>
}

pub view Tally(reading: Reading) {
  live notebook = reading.notebook(game.is_verdict)

  <section class="sheet tally" aria-label="Her notebook">
    <ul>
      for theory in Theory.all {
        <li style.border-color={tint(theory)} class.favorite={@notebook.favorite() == theory}>
          <b style.color={tint(theory)}>"{theory.title} "</b>
          {theory_status(@notebook, theory)}
        </li>
      }
    </ul>
    <p class="muted">
      "Her arrows are solid where she has a track to follow, and dotted where she's guessing."
    </p>
  </section>
}
