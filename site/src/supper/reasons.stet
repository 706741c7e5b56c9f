// Why the aunt picks one load, when others would have left the very same tracks.
import ../rules/errands { Errand, Theory }
import ../rules/evidence { Sighting }
import ../rules/notebook { Notebook, Reading }
import ../rules/objection { Objection }
import ../rules/reconstruction { Swap }
import ./remark { named }

// The load that she has on a track, and the rivals that she passes over.
pub data Choice { sighting: Sighting, errand: Errand, rivals: List<Errand> }

type Reason = your_word | her_theory | suspicion | against(beaten: List<Errand>, Objection)

pub fn Choice.explained(self, reading: Reading) -> Text {
  @reasons(reading).map(reason => @in_words(reason)).join(". And ")
}

// She goes down these five steps, and each of the first two is enough by itself.
fn Choice.reasons(self, reading: Reading) -> List<Reason> {
  // 1. She was told.
  if reading.story == :believed(@errand) { return [:your_word] }

  notebook = reading.notebook(has_concluded: false)
  favorite = notebook.favorite()
  others = @rivals.filter(rival => not belongs_to(rival, favorite))
  to_her_own = @rivals
    .filter(rival => belongs_to(rival, favorite))
    .map(rival => (rival, @objection_to(rival, reading)))

  // 2. One thing tells against every rival.
  if @objection_to_all(to_her_own, others, notebook, reading) is some(objection) {
    return [:against(@rivals, objection)]
  }

  // 3. She leans to this load. That's no reason unless there's a rival that she leans to less.
  var reasons = List<Reason>()
  if belongs_to(@errand, favorite) {
    if not others.is_empty() { reasons.push(:her_theory) }
  } else if @errand.theory == Theory.party and to_her_own.is_empty() {
    if others.any(rival => rival.theory != Theory.party) { reasons.push(:suspicion) }
  }

  // 4. She'd have liked a load of her own theory, so she says what told against each of those.
  for objection in Objection.all {
    beaten = to_her_own.filter(it => it.1 == objection).map(it => it.0)
    if not beaten.is_empty() { reasons.push(:against(beaten, objection)) }
  }

  // 5. With nothing else to say, she calls it a tie.
  if reasons.is_empty() { [:against(@rivals, :just_as_likely)] } else { reasons }
}

fn belongs_to(errand: Errand, theory: Theory?) -> Bool {
  theory is not none and errand.theory == theory
}

// Each objection costs her a search. So she works out the others' only if they might all agree with
// those to her own theory's loads, and with none of those she goes by her notebook alone.
fn Choice.objection_to_all(
  self,
  to_her_own: [(Errand, Objection)],
  others: [Errand],
  notebook: Notebook,
  reading: Reading,
) -> Objection? {
  (_, first) = to_her_own.first() else {
    is_the_only_new_one = others.all(rival => notebook.clues.has(:errand(rival)))
      and not notebook.clues.has(:errand(@errand))
    return if is_the_only_new_one { :fetched_before } else { none }
  }

  is_shared = to_her_own.all(it => it.1 == first)
    and others.all(rival => @objection_to(rival, reading) == first)
  if is_shared { first } else { none }
}

fn Choice.objection_to(self, rival: Errand, reading: Reading) -> Objection {
  reading.objection(Swap { sighting: @sighting, rival, errand: @errand })
}

fn Choice.in_words(self, reason: Reason) -> Text {
  match reason {
    :your_word => "I have your word, and no track is against it"
    :her_theory => "I have my theory to go on"
    :suspicion => "I have a suspicious mind"
    :against(beaten, objection) => @objecting(beaten, objection)
  }
}

fn Choice.objecting(self, beaten: [Errand], objection: Objection) -> Text {
  // She has just named the rivals, so where she means them all she needn't always do so again.
  means_all = beaten == @rivals
  either = named(beaten, last: "or")
  match objection {
    :against_story => "{either} wouldn't square with what you have told me"
    :fetched_before => {
      those = if beaten.size == 1 { "that" } else { "each of those" }
      loads: Text = if means_all { those } else { named(beaten) }
      "I have you fetching {loads} on an earlier day, and I doubt that you'd do so twice"
    }
    :more_fetched_before => "with {either}, the day would take in more that you had fetched before"
    :less_simple if means_all => "{makes(@errand)} the simpler ride"
    :less_simple => "{makes(@errand)} a simpler ride than {either}"
    :less_suspicious => "with {either}, the rest of the day would suit my suspicions less"
    :just_as_likely => {
      between: Text = if means_all { "" } else { "between {named([@errand] + beaten)}, " }
      "{between}one has to choose"
    }
  }
}

fn makes(errand: Errand) -> Text {
  "{errand.phrase} {if errand.phrase.ends_with("s") { "make" } else { "makes" }}"
}

expect [Errand.oats, :hay].map(makes) == ["the oats make", "the hay makes"]
