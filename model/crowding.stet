// A note can be crowded out by one that's later given up itself. It then gets another try.

part of tuner

// Searches the lower register from the bottom up for notes that have been left room.
fn Tuner.retry_crowded(edit self, edit instrument: Instrument) {
  proved require @is_honest_about(instrument, :lower)
  claim @is_honest_about(instrument, :lower)

  // This counts the notes that the search has passed. Nothing can crowd the lowest one.
  var passed = 1
  while @first_left_room(passed) is some(note) {
    // The search only goes back when a note is lost, which lowers the score. Otherwise it goes on
    // up, and the score doesn't rise.
    decreases (@score(passed, max_notes), max_notes - passed)

    spec before = self
    spec passed_before = passed
    was_reached = @reached_notes()
    @retry_from(edit instrument, note)

    // Tuning again can tip a lower note over the limit, and so leave room for the ones above that.
    last_passed = @first_lost(was_reached, below: note) else note
    passed = last_passed + 1
    proof compare_scores(before, passed_before, self, last_passed, max_notes)
  }
}

// Tunes the lower register again, with this note and the crowded ones above it, whose neighbors may
// change in turn.
fn Tuner.retry_from(edit self, edit instrument: Instrument, note: NoteIndex) {
  claim @is_honest_about(instrument, :lower)
  claim every below in 0..note {
    if (old self).is_given_up(below) { @is_given_up(below) }
  }

  for above in note..@lower_count {
    if @verdicts[above] is :unreachable(:too_close) { @verdicts[above] = :not_judged }
  }

  @build(edit instrument, :lower)
}

// Returns the lowest note from `start` on that should get another try.
fn Tuner.first_left_room(self, start: Int) -> NoteIndex? {
  require start > 0

  for note in start..@lower_count {
    if @has_been_left_room(note) { return note }
  }

  none
}

// The note was too close, but the one before it is gone, and none that's left is in its way.
fn Tuner.has_been_left_room(self, note: NoteIndex) -> Bool {
  require 0 < note < @scale.size

  if @verdicts[note] is not :unreachable(:too_close) or @verdicts[note - 1] is :in_tune(_) {
    return false
  }

  below = @verdicts[..note].find_last_where(verdict => verdict is :in_tune(_)) else return true
  ideal_length(@scale[below], @rate) - ideal_length(@scale[note], @rate) >= min_spacing
}

fn Tuner.reached_notes(self) -> [Bool; max_notes] {
  claim every note in 0..max_notes { result[note] == not @is_given_up(note) }

  var is_reached = [false; max_notes]
  for note, verdict in @verdicts { is_reached[note] = verdict is not :unreachable(_) }
  is_reached
}

// Returns the lowest note that was reached before a retry, and has been given up since.
fn Tuner.first_lost(self, was_reached: [Bool; max_notes], below: NoteIndex) -> NoteIndex? {
  for note in 0..below {
    if was_reached[note] and @verdicts[note] is :unreachable(_) { return note }
  }

  none
}

// The rest shows that the search ends.

// A note is in the running unless it's given up and the search has passed it.
spec fn Tuner.is_in_the_running(self, note: Int, passed: Int) -> Bool {
  note >= passed or not @is_given_up(note)
}

// Scores those of the first `count` notes that are in the running. Each is worth twice the next,
// and so more than all the notes above it together.
spec fn Tuner.score(self, passed: Int, count: Int) -> Int {
  claim result >= 0

  if not (0 < count <= max_notes) { return 0 }
  2 * @score(passed, count - 1) + if @is_in_the_running(count - 1, passed) { 1 } else { 0 }
}

// Going back to a lost note puts all those above it in the running again, but it outweighs them.
proof fn compare_scores(
  before: Tuner,
  passed_before: Int,
  after: Tuner,
  last_passed: NoteIndex,
  count: NoteCount,
) {
  spec is_lost = not before.is_given_up(last_passed) and after.is_given_up(last_passed)

  require is_lost or last_passed >= passed_before
  require every below in 0..last_passed {
    if before.is_given_up(below) { after.is_given_up(below) }
  }

  claim after.score(last_passed + 1, count) <= before.score(passed_before, count)
  claim if is_lost and count > last_passed {
    after.score(last_passed + 1, count) < before.score(passed_before, count)
  }

  if count > 0 {
    compare_scores(before, passed_before, after, last_passed, count - 1)
  }
}
