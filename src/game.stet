// An investigation: what the detective can do, and how much of her time it takes.
import ./afternoon { Afternoon, Person, Time, family_size, time_count }
import ./facts { can_both_be_true }
import ./house { Direction, Room }
import ./mystery { Fib, Level, Mystery }
import ./notebook { Entry, Notebook, Row, sure_ones_are_true }
import ./solver
import ./to_do

pub table minutes_to_party(level: Level) -> Size {
  :ordinary => 60
  :tricky   => 40
}

pub const minutes_to_ask = 1
pub const minutes_to_search = 2
pub const minutes_for_mistake = 2

// An ordinary case has time for every question and every search.
claim family_size * time_count * minutes_to_ask + Room.all.size * minutes_to_search
  < minutes_to_party(:ordinary)

// Whether her minutes stretch to asking everyone about that time. An ordinary case's cover all six,
// but a tricky case's only cover the three that matter.
pub fn is_in_budget(case: Mystery, time: Time) -> Bool {
  case.level is :ordinary or case.matters(time)
}

// How long she can waste, and still make every search and ask every question that's in her budget.
pub spec fn minutes_to_spare(level: Level) -> Int {
  if level is :tricky { 4 } else { 6 }
}

pub type Refusal = nobody_here | out_of_time

// Someone who has been caught owns up again, in place of their answer.
pub type Reply = answer(List<Entry>) | caught(Fib)

// A challenge that succeeds lists who owned up. That's nobody if the fib was crossed out already.
pub type Challenge = succeeded(List<Fib>) | both_could_be_true

pub type Verdict = proved | lucky_guess | wrong

pub type Game {
  pub readonly case: Mystery,
  pub readonly notes: Notebook,
  pub readonly room: Room = :kitchen,
  pub readonly minutes_left: Size,

  // What she has spent on wrong challenges, and on questions that aren't in her budget.
  pub readonly minutes_wasted: ProofOnly<Int> = proof_only(0),
}
  // Unless she wastes more than she can spare, there's time for all that's still to do.
  claim @minutes_left + @minutes_wasted
    >= to_do.minutes_needed(@case, @notes) + minutes_to_spare(@case.level)
  claim 0 <= @minutes_wasted <= minutes_to_party(@case.level) - @minutes_left
  claim every method except [ask, challenge] { @minutes_wasted == old @minutes_wasted }

  // The case never changes under her, and no note is lost.
  claim every method { @case == old @case and @notes.includes(old @notes) }

  // Only a challenge crosses anything out.
  claim every method except [challenge] { @notes.crossed_out == (old @notes).crossed_out }

  // Nothing in the notebook is false, apart from the fibs.
  claim @case.true_or_fibs(@notes.entries)

  // Her notebook has all of each answer, clue and confession that she has been given.
  claim every person: Person {
    every time: Time {
      if @has_asked(person, time) { @notes.has_all(@case.answer(person, time)) }
    }
  }

  claim every room: Room {
    if @has_searched(room) { @notes.entries.has(@case.clue(room)) }
  }

  claim every fib in @case.fibs {
    if @has_caught(fib) { @notes.has_all(@case.confession(fib)) }
  }

// The notebook never misleads her: what it marks as sure is true, and it never clears the thief.
pub proof fn notebook_can_be_trusted(current: Game) {
  claim sure_ones_are_true(current.notes.entries, current.case.actual)
  claim current.notes.suspects().has(current.case.actual.thief)
}

// Nor do its summaries, in the Ask panel, the lineup and the grid.
pub proof fn summaries_can_be_trusted(current: Game, person: Person, row: Row, time: Time) {
  claim if current.notes.whereabouts(person, time) is some(:surely(room)) {
    current.case.actual.room_of(person, time) == room
  }

  claim every mark in current.notes.marks(row, time) {
    mark.is_true_of(row, time, current.case.actual)
  }
}

// If she has asked every question that matters, searched every room and challenged each fib that
// her notes contradict, in any order, then she has unlocked every secret and can prove who took the
// cake.
pub proof fn thorough_detective_wins(current: Game) {
  require solver.is_solvable(current.case)
  require every room: Room { current.has_searched(room) }
  require every person: Person {
    every time: Time {
      if current.case.matters(time) { current.has_asked(person, time) }
    }
  }

  require every fib in current.case.fibs {
    if solver.is_contradicted(fib, current.notes) { current.has_caught(fib) }
  }

  claim every fib in current.case.fibs { current.has_caught(fib) }
  claim current.verdict(current.case.actual.thief) == :proved

  prove solver.is_complete(current.case, current.notes)

  notebook_can_be_trusted(current)
}

// Only what she wastes can make her run out of time, and in an ordinary case no question is a
// waste.
pub proof fn there_is_time_for_everything(current: Game) {
  claim current.minutes_wasted > 0 or current.minutes_left > 0
  claim every time: Time {
    current.case.level is :tricky or is_in_budget(current.case, time)
  }
}

pub fn Game.new(take case: Mystery) -> Game {
  claim result.minutes_wasted == 0

  minutes_left = minutes_to_party(case.level)
  Game { case, notes: Notebook.new(), minutes_left }
}

// Returns false if there's no door that way.
pub fn Game.walk(edit self, direction: Direction) -> Bool {
  // Every door lets her through, however late it is.
  claim match @case.house.through_door(old @room, direction) {
    some(next) => result and @room == next
    none => not result and @room == old @room
  }

  claim @notes == old @notes and @minutes_left == old @minutes_left

  @room = @case.house.through_door(@room, direction) else return false
  true
}

pub fn Game.has_asked(self, person: Person, time: Time) -> Bool { @notes.has_answer(person, time) }

pub fn Game.has_searched(self, room: Room) -> Bool { @notes.has_clue(room) }

// She knows of the crumbs in a room once she has searched it, or the room that they come from.
pub fn Game.knows_of_crumbs(self, room: Room) -> Bool {
  @case.trail.any(
    step => @has_searched(step) and (step == room or @case.crumbs_lead_to(step) == room)
  )
}

pub fn Game.has_found_cake(self) -> Bool { @has_searched(@case.hiding_place()) }

pub fn Game.has_caught(self, fib: Fib) -> Bool { @notes.crossed_out.has(fib.entry()) }

// Returns how many secrets she has unlocked, and how many there are.
pub fn Game.secret_tally(self) -> (Int, Int) {
  secrets = @case.fibs.filter(fib => fib.hides_secret())
  (secrets.count(fib => @has_caught(fib)), secrets.size)
}

pub fn Game.has_every_secret(self) -> Bool {
  @case.fibs.all(fib => fib.is_unexplained() or @has_caught(fib))
}

// Whatever she starts before the party, she may finish.
fn spend(edit minutes_left: Size, minutes: Size) { minutes_left = max(minutes_left - minutes, 0) }

// Hearing or seeing something again is free.
fn pay_unless_repeated(edit minutes_left: Size, minutes: Size, is_repeated: Bool) {
  if is_repeated { return }
  if minutes_left == 0 { fail Refusal.out_of_time }
  spend(edit minutes_left, minutes)
}

// Asks the relative in this room about a time. Returns who that is, and their reply.
pub fn Game.ask(edit self, time: Time) -> (Person, Reply) {
  claim fails == match @case.relative_in(@room) {
    some(person) => old @minutes_left == 0 and not (old self).has_asked(person, time)
    none => true
  }

  claim if fails { self == old self }

  // She writes down the whole answer, and nothing else.
  claim if succeeds {
    @case.relative_in(@room) == result.0
      and @notes.is_union_of((old @notes).entries, @case.answer(result.0, time))
      and @has_asked(result.0, time)
  }

  // That's what she hears too, unless it's a fib that she has caught.
  claim if succeeds {
    match result.1 {
      :answer(told) => told == @case.answer(result.0, time)
      :caught(fib) => @case.fib_by(result.0, time) == fib and (old self).has_caught(fib)
    }
  }

  // Nobody tells her a fib that she has caught.
  claim if succeeds and result.1 is :answer(told) {
    every fib in @case.fibs {
      if @has_caught(fib) { not told.has(fib.entry()) }
    }
  }

  claim @minutes_wasted - old @minutes_wasted
    == if is_in_budget(@case, time) { 0 } else { old @minutes_left - @minutes_left }

  person = @case.relative_in(@room) else fail Refusal.nobody_here
  pay_unless_repeated(edit @minutes_left, minutes_to_ask, @has_asked(person, time))
  if not is_in_budget(@case, time) {
    @minutes_wasted = proof_only(@minutes_wasted + (old @minutes_left - @minutes_left))
  }

  answer = @case.answer(person, time)
  @notes.write(answer)
  proof to_do.question_is_done(@case, old @notes, @notes, person, time)
  if @case.fib_by(person, time) is some(fib) and @has_caught(fib) { return (person, :caught(fib)) }
  (person, :answer(answer))
}

pub fn Game.search(edit self) -> Entry {
  claim fails == (old @minutes_left == 0 and not (old self).has_searched(@room))
  claim if fails { self == old self }
  claim if succeeds {
    result == @case.clue(@room)
      and @notes.is_union_of((old @notes).entries, [result])
      and @has_searched(@room)
  }

  pay_unless_repeated(edit @minutes_left, minutes_to_search, @has_searched(@room))
  clue = @case.clue(@room)
  @notes.write([clue])
  proof to_do.search_is_done(@case, old @notes, @notes, @room)
  clue
}

pub fn Game.challenge(edit self, a: Entry, b: Entry) -> Challenge {
  require @notes.entries.has(a), @notes.entries.has(b)
  claim (result is :succeeded(_)) == every possible: Afternoon {
    not (a.fact.is_true_of(possible) and b.fact.is_true_of(possible))
  }

  // She hears each new confession, and her notebook gains nothing but those.
  claim if result is :succeeded(caught) {
    every fib in @case.fibs {
      caught.has(fib) == (@has_caught(fib) and not (old self).has_caught(fib))
    }
  }

  claim if result is :succeeded(caught) {
    every entry in @notes.entries {
      (old @notes).entries.has(entry) or any fib in caught { @case.confession(fib).has(entry) }
    }
  }

  // Only a fib that she pointed at is owned up to.
  claim if result is :succeeded(caught) {
    every fib in caught {
      @case.fibs.has(fib) and (fib.entry() == a or fib.entry() == b)
    }
  }

  claim every entry in @notes.crossed_out {
    (old @notes).crossed_out.has(entry)
      or ((entry == a or entry == b) and any fib in @case.fibs { fib.entry() == entry })
  }

  // A contradiction is never left standing.
  claim if result is :succeeded(_) { @notes.crossed_out.has(a) or @notes.crossed_out.has(b) }

  // Any fib that she pointed at is caught, whichever entry she sets against it.
  claim if result is :succeeded(_) {
    every fib in @case.fibs {
      if fib.entry() == a or fib.entry() == b { @has_caught(fib) }
    }
  }

  claim @minutes_wasted - old @minutes_wasted == old @minutes_left - @minutes_left

  // Being right costs no time, and being wrong unlocks nothing.
  claim if result is :succeeded(_) {
    @minutes_left == old @minutes_left
  } else {
    @notes == old @notes
  }

  if can_both_be_true(a.fact, b.fact) {
    spend(edit @minutes_left, minutes_for_mistake)
    @minutes_wasted = proof_only(@minutes_wasted + (old @minutes_left - @minutes_left))
    return :both_could_be_true
  }

  fresh = @case.fibs.filter(fib => (fib.entry() == a or fib.entry() == b) and not @has_caught(fib))
  for index, fib in fresh {
    invariant every entry in @notes.entries {
      (old @notes).entries.has(entry)
        or (entry.source is :confessed(_) and entry.fact.is_true_of(@case.actual))
    }

    invariant every i in 0..index {
      @notes.crossed_out.has(fresh[i].entry()) and @notes.has_all(@case.confession(fresh[i]))
    }

    invariant every entry in @notes.crossed_out {
      (old @notes).crossed_out.has(entry) or any caught in fresh { caught.entry() == entry }
    }

    @case.own_up(fib, edit @notes)
  }

  proof to_do.nothing_is_undone(@case, old @notes, @notes)
  :succeeded(fresh)
}

pub fn Game.has_several_suspects(self) -> Bool {
  // The lineup warns her by this, so it's true exactly when she can't yet prove who did it.
  claim result == (@verdict(@case.actual.thief) != :proved)

  @notes.suspects().size > 1
}

pub fn Game.verdict(self, accused: Person) -> Verdict {
  // She's never told that she's wrong after the notebook has cleared everyone else.
  claim (result is :proved) == (@notes.suspects() == [accused])
  claim (result is :wrong) == (accused != @case.actual.thief)

  if accused != @case.actual.thief { return :wrong }
  if @notes.suspects() == [accused] { :proved } else { :lucky_guess }
}
