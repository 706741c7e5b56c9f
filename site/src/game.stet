// The game's state, and all the ways in which the player can change it.
import ./address
import ./drawing/exhibits { Sketch }
import ./rules/almanac { Day }
import ./rules/diary { Diary }
import ./rules/errands { Errand, room }
import ./rules/ride { Move, Refusal, Ride }
import ./rules/timetables { WeekNumber }
import ./rules/village { Place }
import ./rules/week { Week }
import ./shelf
import ./supper/remark { Remark }
import ./supper/talk { remarks }

pub var week = Week(address.week_to_open())
pub var ride = Ride(@week.number)

// What has been chosen for the next lane, and isn't yet on the bicycle.
pub var taking: List<Errand> = []

// Says what the last move did, or why it couldn't be made.
pub var notice = ""

// At supper, the week already has tonight's evening, and `step` is the remark that she has reached.
pub var is_supper = false
pub var step = 0

// Whether any game of this week has, which is when it starts to offer a way to win.
pub var has_reached_saturday = false

// The map is drawn from `ride`, so at supper that has to be the ride whose tracks she read.
tested claim if @is_supper { @week.evenings.last()?.ride == @ride }

pub live reading = if @is_supper { @week.evenings.last()?.reading } else { none }
pub live talk = if @reading is some(reading) { remarks(reading) } else { List<Remark>() }
pub live remark = @talk.get(@step)
pub live is_verdict = @step == @talk.size - 1

pub live sketch = if @reading is some(reading) and @remark is some(remark) {
  some(Sketch(remark.exhibit, reading.evidence))
} else {
  none
}

pub live is_over = @week.today() is none and not @is_supper
pub live day = @reading?.evidence.day else (@week.today() else Day(@week.number, :friday))
pub live stored = @week.stored() + @ride.delivered()
pub live load = @ride.rider.aboard + @taking

live diary = Diary.of(@week, @ride, @is_supper)
live other_tabs = shelf.other_tabs(on.move: catch_up())

pub live is_fresh = @diary == Diary {}

task restore_at_start { restore(@week.number) }

task follow_address {
  restart on address.asked

  number = address.week_to_open()
  if number != @week.number {
    address.dismiss()
    restore(number)
  }

  address.note_opened(number)
  address.mend(number)
}

// A move in another week mustn't cost this one its chosen load, or its place in her speech.
fn catch_up() {
  if shelf.diary(@week.number) != @diary { restore(@week.number) } else { update_record() }
}

fn restore(number: WeekNumber) {
  saved = shelf.diary(number)
  replayed = saved.replay(number)
  @is_supper = replayed is not none and saved.is_supper
  (@week, @ride) = replayed else (Week(number), Ride(number))
  @step = 0
  @taking = []
  @notice = ""
  update_record()
}

// The record goes first, since the ending of a saved game is looked up there.
fn save() {
  update_record()
  shelf.save_diary(@week.number, @diary)
}

fn update_record() {
  saved = shelf.record(@week.number)
  var updated = copy saved
  if @is_over { updated.add(@week) }
  if updated != saved { shelf.save_record(@week.number, updated) }
  @has_reached_saturday = updated.last_ending is not none
}

// Whether it's still at the place where it starts, in or out of its hours.
pub fn is_waiting(errand: Errand) -> Bool {
  not @stored.has(errand) and not @ride.rider.taken.has(errand)
}

pub fn can_choose(errand: Errand) -> Bool {
  @taking.has(errand) or (is_waiting(errand) and @ride.rider.can_take(errand) and @load.size < room)
}

pub fn choose(errand: Errand) {
  if @taking.has(errand) {
    @taking.retain(other => other != errand)
  } else if can_choose(errand) {
    @taking.push(errand)
  }
}

pub fn ride_to(place: Place) {
  if place != @ride.rider.place { make(:ride(place, @taking)) }
}

pub fn wait() { make(:wait) }

fn make(move: Move) {
  @ride.make(move) catch refusal {
    @notice = explain(refusal)
    return
  }

  save()
  rider = @ride.rider
  @taking.retain(errand => rider.can_take(errand))
  @notice = if move != :wait and @ride.legs.last() is some(leg) and not leg.delivered().is_empty() {
    "You set down {leg.delivered().map(errand => errand.phrase).join(" and ")}."
  } else {
    ""
  }
}

table explain(refusal: Refusal) -> Str {
  :no_lane   => "That's more than one lane away. Choose a ringed place."
  :too_late  => "You wouldn't be home by five."
  :no_room   => "The bicycle is full."
  :not_there => "That can't be taken now."
}

pub fn undo() {
  last = copy @ride.moves.last() else return
  @ride = Ride.of(@week.number, @ride.moves[..@ride.moves.size - 1]) catch _ {
    panic("these moves were allowed")
  }

  @taking = if last is :ride(_, taken) { taken } else { [] }
  @notice = ""
  save()
}

pub fn have_supper(told: Errand?) {
  if @is_supper or not @week.have_supper(@ride, told) { return }
  @is_supper = true
  @step = 0
  save()
}

pub fn turn_to(remark_number: Int) {
  if 0 <= remark_number < @talk.size { @step = remark_number }
}

pub fn go_to_bed() { begin_day() }

pub fn try_again() {
  if @is_supper { @week.take_back_supper() }
  begin_day()
}

pub fn start_over() {
  @week = Week(@week.number)
  begin_day()
}

// Goes to the morning of the first day that has had no supper, which is Saturday if all have.
fn begin_day() {
  @is_supper = false
  @ride = Ride(@week.number)
  @taking = []
  @notice = ""
  save()
}
