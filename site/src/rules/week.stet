// The five days, as a whole game.
import ./almanac { Day, Weekday }
import ./errands { Errand, Theory, errands_for }
import ./evidence { left_by }
import ./notebook { Notebook, Reading, read_lanes }
import ./ride { Ride }
import ./timetables { WeekNumber }

pub data Evening { ride: Ride, told: Errand?, reading: Reading }

pub type Week { pub readonly number: WeekNumber, pub readonly evenings: List<Evening> }
  claim @evenings.size <= Weekday.all.size
  // Every ride keeps this week's hours.
  claim every evening in @evenings { evening.ride.rider.week == @number }
  // Each supper is about its own day, and begins with the notebook that the last one left.
  claim every i, evening in @evenings {
    evening.reading.evidence.day == Day(@number, Weekday.all[i])
  }
  claim every i, evening in @evenings {
    evening.reading.before == if i == 0 { Notebook {} } else { @evenings[i - 1].reading.after }
  }
  // However many days go by, she forgets no clue, and takes up no theory that she struck out.
  claim every later in 0..@evenings.size {
    every earlier in 0..later {
      remembers(@evenings[later].reading.after, @evenings[earlier].reading.after)
    }
  }

spec fn remembers(later: Notebook, earlier: Notebook) -> Bool {
  (every clue in earlier.clues { later.clues.has(clue) })
    and every theory in earlier.struck_out { later.struck_out.has(theory) }
}

pub fn Week.new(number: WeekNumber) -> Week { Week { number, evenings: [] } }

// Why the surprise came off, or didn't. An aunt with no theory at all goes to look in the barn.
pub type Outcome = surprised(Theory) | guessed | peeked | unready

// The day that's still to be ridden, or none once Friday's supper is over.
pub fn Week.today(self) -> Day? { Day(@number, try Weekday.all.get(@evenings.size)) }

pub fn Week.notebook(self) -> Notebook {
  claim result
    == if @evenings.is_empty() { Notebook {} } else { @evenings[@evenings.size - 1].reading.after }

  @evenings.last()?.reading.after else Notebook {}
}

// What's really in the barn. Those who only wanted a lift are back the next day for another.
pub fn Week.stored(self) -> List<Errand> {
  claim every errand: Errand {
    result.has(errand) == (errand.theory is not none and is_delivered(self, errand))
  }

  var found = List<Errand>()
  for at, evening in @evenings {
    invariant every errand: Errand {
      found.has(errand) == any earlier in @evenings[..at] { earlier.ride.delivers(errand) }
    }

    found += evening.ride.delivered()
  }

  found.filter(errand => errand.theory is not none)
}

spec fn is_delivered(week: Week, errand: Errand) -> Bool {
  any evening in week.evenings { evening.ride.delivers(errand) }
}

pub fn Week.allows(self, ride: Ride) -> Bool {
  stored = @stored()
  @today() is not none
    and ride.rider.week == @number
    and not ride.rider.taken.any(errand => stored.has(errand))
}

// Ends the day, unless the ride isn't one that brings the child home today.
pub fn Week.have_supper(edit self, ride: Ride, told: Errand?) -> Bool {
  spec earlier = old self
  claim result
    == (earlier.evenings.size < 5
      and ride.rider.week == earlier.number
      and ride.rider.place == :home
      and every errand in ride.rider.taken {
        errand.theory is none or not is_delivered(earlier, errand)
      })

  claim @number == earlier.number
  claim if not result { identical(self, earlier) }

  // She's given her notebook, the day's tracks and the story, and nothing else.
  claim if result and earlier.today() is some(day) {
    @evenings
      == earlier.evenings + [
        Evening {
          ride,
          told,
          reading: read_lanes(earlier.notebook(), left_by(day, ride.legs), told),
        },
      ]
  }

  day = @today() else return false
  if ride.rider.place != :home or not @allows(ride) { return false }
  reading = @reading_of(day, ride, told)
  prove remembers(reading.after, @notebook())
  prove every evening in @evenings { remembers(@notebook(), evening.reading.after) }
  prove every evening in @evenings { remembers(reading.after, evening.reading.after) }
  @evenings.push(Evening { ride, told, reading })
  true
}

pub fn Week.take_back_supper(edit self) { _ = @evenings.pop() }

fn Week.reading_of(self, day: Day, ride: Ride, told: Errand?) -> Reading {
  claim result.evidence == left_by(day, ride.legs)

  read_lanes(@notebook(), left_by(day, ride.legs), told)
}

// She reasons only from surviving marks, so two rides that leave the same ones are read alike. Nor
// does it matter what was really done earlier in the week, if her notebook is the same.
pub proof fn only_the_marks_matter(
  one_week: Week,
  another_week: Week,
  day: Day,
  one: Ride,
  another: Ride,
  told: Errand?,
) {
  require identical(one_week.notebook(), another_week.notebook())
  claim if one_week.reading_of(day, one, told) returns first {
    if another_week.reading_of(day, another, told) returns second {
      if identical(first.evidence, second.evidence) { identical(first, second) }
    }
  }
}

pub fn Week.missing(self) -> List<Errand> {
  stored = @stored()
  errands_for(Theory.party).filter(errand => not stored.has(errand))
}

pub fn Week.outcome(self) -> Outcome {
  spec is_ready = every errand: Errand {
    errand.theory != Theory.party or is_delivered(self, errand)
  }

  spec favorite = @notebook().favorite()
  claim match result {
    :unready => not is_ready
    :peeked => is_ready and favorite is none
    :guessed => is_ready and favorite == Theory.party
    :surprised(theory) => is_ready and favorite == theory and theory != :party
  }

  if not @missing().is_empty() { return :unready }
  match @notebook().favorite() {
    none => :peeked
    some(:party) => :guessed
    some(theory) => :surprised(theory)
  }
}
