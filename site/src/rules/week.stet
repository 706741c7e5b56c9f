// The five days, as a whole game.
import ./almanac { Day }
import ./errands { Errand, Theory, errands_for }
import ./evidence { left_by }
import ./notebook { Notebook, Reading, read_lanes }
import ./ride { Ride }

pub data Evening { ride: Ride, told: Errand?, reading: Reading }

pub data Week { evenings: List<Evening> = [] }

// Why the surprise came off, or didn't. An aunt with no theory at all goes to look in the barn.
pub type Outcome = surprised(Theory) | guessed | peeked | unready

// The day that's still to be ridden, or none once Friday's supper is over.
pub fn Week.today(self) -> Day? { Day.all.get(@evenings.size) }

pub fn Week.notebook(self) -> Notebook { @evenings.last()?.reading.after else Notebook {} }

// What's really in the barn. Those who only wanted a lift are back the next day for another.
pub fn Week.stored(self) -> List<Errand> {
  @evenings
    .flat_map(evening => evening.ride.delivered())
    .filter(errand => errand.theory is not none)
}

pub fn Week.allows(self, ride: Ride) -> Bool {
  stored = @stored()
  @today() is not none and not ride.rider.taken.any(errand => stored.has(errand))
}

// Ends the day, unless the ride isn't one that brings the child home today.
pub fn Week.have_supper(edit self, ride: Ride, told: Errand?) -> Bool {
  day = @today() else return false
  if ride.rider.place != :home or not @allows(ride) { return false }
  @evenings.push(Evening { ride, told, reading: @reading_of(day, ride, told) })
  true
}

fn Week.reading_of(self, day: Day, ride: Ride, told: Errand?) -> Reading {
  claim result.evidence == left_by(day, ride.legs)

  read_lanes(@notebook(), left_by(day, ride.legs), told)
}

// She reasons only from surviving marks, so two rides that leave the same ones are read alike.
pub proof fn only_the_marks_matter(week: Week, day: Day, one: Ride, another: Ride, told: Errand?) {
  claim if week.reading_of(day, one, told) returns first {
    if week.reading_of(day, another, told) returns second {
      if identical(first.evidence, second.evidence) { identical(first, second) }
    }
  }
}

pub fn Week.missing(self) -> List<Errand> {
  stored = @stored()
  errands_for(Theory.party).filter(errand => not stored.has(errand))
}

pub fn Week.outcome(self) -> Outcome {
  if not @missing().is_empty() { return :unready }
  match @notebook().favorite() {
    none => :peeked
    some(:party) => :guessed
    some(theory) => :surprised(theory)
  }
}
