// The state of the interface, and what the player can do to it. Nothing here draws.
import ./afternoon { Person, Time }
import ./bookmark { Bookmark }
import ./game { Game, Refusal }
import ./generate
import ./hints
import ./house { Direction }
import ./mystery { Level, Mystery }
import ./notebook { Entry }
import ./solver
import ./story

pub type Page = welcome | house | notebook | lineup(chosen: Person?) | ending(accused: Person)

// A box over the page, which she reads and then closes.
pub data Notice { title: Text, passage: List<Text> }

// What has just happened in the house. If that was an answer, `told` has the entries in it.
pub data Scene { passage: List<Text>, told: List<Entry> = [] }

pub type App {
  pub readonly number: u32,
  pub readonly game: Game,
  pub readonly scene: Scene,
  pub page: Page = :welcome,
  pub place: Bookmark = Bookmark.new(),
  pub notice: Notice? = none,
  pub is_confirming_quit: Bool = false,
}
  // Only a fair case is ever played.
  claim solver.is_fit_to_play(@game.case)

pub fn App.new(number: u32, level: Level = :ordinary) -> App {
  App.for_case(number, generate.case_numbered(number, level))
}

pub fn App.for_case(number: u32, case: Mystery) -> App {
  proved require solver.is_fit_to_play(case)

  current = Game.new(case)
  App { number, scene: arrival(current), game: current }
}

fn arrival(current: Game) -> Scene { Scene { passage: story.arrival(current.case, current.room) } }

table excuse(refusal: Refusal) -> Str {
  :nobody_here => "There's nobody in here to ask."
  :out_of_time => "There's no time for that, because the party is starting! Press a to name the thief."
}

pub fn App.walk(edit self, direction: Direction) {
  @scene = if @game.walk(direction) {
    arrival(@game)
  } else {
    Scene { passage: ["Bonk. That's a wall."] }
  }
}

pub fn App.ask(edit self, time: Time) {
  (person, reply) = @game.ask(time) catch refusal {
    @scene = Scene { passage: [excuse(refusal)] }
    return
  }

  match reply {
    :answer(told) => {
      @place.turn_to(told[0])
      @scene = Scene { passage: story.interview(person, time, told), told }
    }
    :caught(fib) => {
      @place.turn_to(fib.entry())
      @scene = Scene { passage: story.retraction(@game.case, fib) }
    }
  }
}

pub fn App.search(edit self) {
  clue = @game.search() catch refusal {
    @scene = Scene { passage: [excuse(refusal)] }
    return
  }

  @place.turn_to(clue)
  @scene = Scene { passage: story.search(@game.case, @game.room, clue) }
}

pub fn App.entries_in_view(self) -> List<Entry> { @game.notes.in_square(@place.row, @place.time) }

pub fn App.pick(edit self, index: Size) {
  entries = @entries_in_view()
  if entries.get(index) is some(entry) { @place.pick(entry) }
}

pub fn App.challenge(edit self) {
  (a, b) = @place.take_pair() else return
  outcome = @game.challenge(a, b)
  (title, passage) = story.challenge(@game.case, outcome)
  @notice = Notice { title, passage }

  // She mustn't come back to the house and find the same fib still being told.
  if outcome is :succeeded(caught) and caught.any(fib => @scene.told.has(fib.entry())) {
    @scene = arrival(@game)
  }
}

pub fn App.think(edit self) {
  @notice = Notice {
    title: "You chew your pencil",
    passage: [story.thought(hints.next_step(@game))],
  }
}
