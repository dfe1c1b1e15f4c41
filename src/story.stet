// The prose around the facts. A passage is a list of paragraphs.
import ./afternoon { Person, Time, clock }
import ./game { Challenge, Game, minutes_for_mistake }
import ./hints { Hint, Lead, Missing, Question }
import ./house { Room }
import ./mystery { Fib, Motive, Mystery, Secret }
import ./notebook { Entry }
import ./words

table scenery(room: Room) -> Str {
  :kitchen  => "The cake stand is empty. It still smells of chocolate in here."
  :hall     => "Coats are piled on the pegs, and the tall clock ticks very loudly."
  :lounge   => "A banner over the sofa says HAPPY 80TH BIRTHDAY GRANDPA."
  :study    => "Books go all the way up to the ceiling. The spinny chair is tempting."
  :bedroom  => "Party clothes are laid out on the bed. Biscuit the cat is asleep on them."
  :playroom => "You pick your way across a dangerous field of building bricks."
  :laundry  => "It's warm in here, and full of socks that have lost their friends."
  :garage   => "Bikes, paint pots, spiders. There has never been room for the car."
  :garden   => "Paper lanterns bob in the apple tree. A gnome avoids your eye."
}

table fidget(person: Person) -> Str {
  :mum    => "counting candles"
  :dad    => "losing a fight with some bunting"
  :gran   => "knitting very fast"
  :uncle  => "trying on party hats"
  :auntie => "folding napkins into swans"
  :ben    => "trying to look too old for parties"
}

table openers(person: Person) -> [Str; 3] {
  :mum    => ["Quickly, then, sweetheart.", "Let me check my list.", "Good question!"]
  :dad    => ["Yes, Inspector!", "Do I need a lawyer?", "This one's a piece of cake."]
  :gran   => ["Let me think, dear.", "Knit one, purl one...", "What a sharp girl you are."]
  :uncle  => ["Well now, old bean.", "Ho ho, a grilling!", "I remember it like it was today."]
  :auntie => ["Darling, how thrilling!", "Picture the scene.", "Oh, the drama!"]
  :ben    => ["Ugh. Fine.", "Are you writing this down?", "Little sisters are so nosy."]
}

pub fn arrival(case: Mystery, room: Room) -> List<Text> {
  var passage: List<Text> = [scenery(room)]
  if case.relative_in(room) is some(person) {
    passage.push("{person.title} is here, {fidget(person)}.")
  }

  passage
}

fn exchange(person: Person, time: Time, reply: Str) -> List<Text> {
  ["You: \"Where were you at {clock(time)}, and who did you see?\"", "{person.title}: \"{reply}\""]
}

pub fn interview(person: Person, time: Time, answer: [Entry]) -> List<Text> {
  exchange(person, time, "{openers(person)[time % 3]} {words.spoken(person, answer)}")
}

// She asks again about a fib that she has caught, and hears no more than its confession told her.
pub fn retraction(case: Mystery, fib: Fib) -> List<Text> {
  truth = if case.confessed_room(fib) is some(room) {
    "At {clock(fib.time)} I was really in the {room.title}, all by myself."
  } else {
    "I wasn't in the {fib.cover.title} at {clock(fib.time)}, and I'd rather not say where I was."
  }

  exchange(fib.person, fib.time, "You caught me! {truth}")
}

pub fn search(case: Mystery, room: Room, clue: Entry) -> List<Text> {
  found = match clue.fact {
    :cake_there(time) =>
      "The cat's dinner camera shows the cake, safe at {clock(time)}. After that it only shows fur."
    :cake_gone(time) => "The crumbs end at the picnic cooler, and inside is THE CAKE! The cooler's timer shows it has been shut since before {clock(time)}."
    :was_in(person, _, time) => trace_of(person.title, room, clock(time))
    :only(_, _, time) => sign_of_nobody(room, clock(time))
  }

  next = case.crumbs_lead_to(room) else return [found]
  [found, "Chocolate crumbs! They lead to the {next.title}."]
}

fn trace_of(name: Str, room: Room, time: Str) -> Text {
  match room {
    :kitchen => "The cat's dinner camera caught {name}'s ankles at {time}."
    :hall => "A parcel slip is on the mat. {name} signed for it here at {time}."
    :lounge => "The karaoke machine recorded someone at {time}. That sneeze is {name}'s."
    :study => "The computer took a photo by mistake at {time}. That's {name}'s ear."
    :bedroom => "The old baby monitor recorded a hiccup at {time}. Only {name} hiccups like that."
    :playroom =>
      "Your toy robot never forgets a face. \"BEEP. I SAW {name.upper_ascii()} AT {time}.\""
    :laundry => "The washer was started at {time}. The soapy thumbprint on its button is {name}'s."
    :garage => "The camera on a bike helmet was left on. At {time} it filmed {name}'s elbow."
    :garden => "The bird camera snapped a rare visitor at {time}: the top of {name}'s head."
  }
}

fn sign_of_nobody(room: Room, time: Str) -> Text {
  match room {
    :kitchen => "The cat's dinner camera shows an empty room at {time}."
    :hall => "A card from the postman says, \"Looked in at {time}. Nobody in the hall.\""
    :lounge => "The TV says, \"Switched off at {time}, because the room was empty.\""
    :study => "The computer took a photo by mistake at {time}. The whole room is empty."
    :bedroom => "The old baby monitor saved a picture at {time}. Nobody's in it but the cat."
    :playroom => "Your toy robot was on guard. \"BEEP. NO HUMANS AT {time}. I WAS LONELY.\""
    :laundry => "The washer spat foam over the whole room at {time}, and nobody got soapy."
    :garage => "The burglar alarm checked the garage at {time}, and found nobody at all."
    :garden => "The sprinkler soaked the whole garden at {time}, and nobody got wet."
  }
}

// What they were doing, and what they show to prove it.
table admission(secret: Secret) -> (Str, Str) {
  :late_present => ("wrapping Grandpa's present. I only bought it today", "a lumpy parcel")
  :card         => ("making Grandpa's card. I forgot all about it", "ten glittery fingers")
  :song         => ("practising a surprise song. I can't reach the high bit", "a very squeaky video")
  :dance        => ("teaching myself to tango, with a mop", "a rather dizzy mop")
  :vase         => ("gluing the best vase together. I was only juggling", "a vase with its handle upside down")
  :balloons     => ("hiding the balloons. I sat on nine of them", "a pocketful of rubber scraps")
  :nap          => ("having a little lie-down, when I'd promised to help", "a teddy bear called Gerald")
  :magic        => ("rehearsing a magic trick for the party", "a sleeve stuffed with hankies")
}

fn confession(case: Mystery, fib: Fib) -> List<Text> {
  name = fib.person.title
  caught =
    "{name} turns pink. \"All right, I wasn't in the {fib.cover.title} at {clock(fib.time)}.\""
  (some(secret), some(room)) = (fib.secret, case.confessed_room(fib))
    else return [caught, "\"Where was I really? I... I'd rather not say.\" How very interesting."]
  (deed, evidence) = admission(secret)
  [
    caught,
    "\"I was alone in the {room.title}, {deed}!\" To prove it, {name} shows you {evidence}. You promise not to tell.",
  ]
}

// Returns a title, and what happens.
pub fn challenge(case: Mystery, outcome: Challenge) -> (Text, List<Text>) {
  match outcome {
    :succeeded([]) =>
      ("Right again", ["Those can't both be true, and you've already caught that fib."])
    :succeeded(caught) =>
      ("Aha! Those can't both be true!", caught.flat_map(fib => confession(case, fib)))
    :both_could_be_true => (
      "Hmm, no",
      [
        "Those two notes could both be true. A mistake costs {minutes_for_mistake} minutes.",
        "Look down one column. Is someone in two rooms at once? Is someone in a room where another note says they weren't?",
      ],
    )
  }
}

table reason(motive: Motive) -> Str {
  :cat       => "The cat was after it. Then I put my thumb right through the top"
  :spelling  => "The icing said GRANDAP. I tried to mend it, and now it says GRAPE"
  :nibble    => "I only meant to taste one corner. Then I had to make the others match"
  :sunshine  => "It was melting in the sun. I rushed it away, and it slid off the plate"
  :sprinkles => "I wanted to add a few sprinkles, and the lid came off the jar"
}

// What a shy relative was doing. The ending has room for one line on each.
table embarrassments(person: Person) -> [Str; 3] {
  :mum    => ["singing into a hairbrush", "bouncing on your space hopper", "telling a pot plant her troubles"]
  :dad    => ["counting his grey hairs", "pretending to be a spy", "hiding from a very small moth"]
  :gran   => ["playing air guitar", "practising her burps", "hunting for glasses she had on"]
  :uncle  => ["stuck inside his own jumper", "combing his eyebrows", "crying over a picture book"]
  :auntie => ["practising a royal wave", "stuck in a yoga pose", "losing at snap to herself"]
  :ben    => ["cuddling his old blanket", "drawing on a moustache", "writing a poem about kittens"]
}

fn embarrassment(case: Mystery, fib: Fib) -> Text {
  room = case.actual.room_of(fib.person, fib.time)
  deed = embarrassments(fib.person)[fib.time % 3]
  "Shy {fib.person.title} was in the {room.title} at {clock(fib.time)}, {deed}."
}

// Returns a title, and what happens.
pub fn ending(current: Game, accused: Person) -> (Text, List<Text>) {
  case = current.case
  thief = case.actual.thief
  owning_up = "\"It was me,\" says {thief.title}. \"I took it at {clock(case.actual.taken_at)}. {reason(case.motive)}. So I hid it in the {case.hiding_place().title}. I'm sorry!\""
  blushes = case.fibs.filter(fib => case.is_shy(fib)).map(fib => "{embarrassment(case, fib)} ")
  party =
    "{blushes.join("")}Grandpa laughs until his hat falls off, and says it's his best cake ever."
  match current.verdict(accused) {
    :proved => (
      "Case closed!",
      [
        "You read out your notes. Nobody else could have done it!",
        owning_up,
        "{party} The first slice goes to the detective.",
      ],
    )
    :lucky_guess => {
      others = words.names(current.notes.suspects().filter(person => person != thief))
      (
        "A good hunch!",
        ["You're right, though your notes hadn't ruled out {others}.", owning_up, party],
      )
    }
    :wrong => (
      "Not this time",
      [
        "\"Me? Never!\" says {accused.title}. Then someone else gives a little cough.",
        owning_up,
        party,
      ],
    )
  }
}

fn prompt(question: Question) -> Text {
  (name, time) = (question.person.title, clock(question.time))
  if question.is_answered {
    "Your notes show where {name} was at {time}, but ask anyway. You might hear a fib, or learn who they saw."
  } else {
    "Where was {name} at {time}? You haven't asked yet."
  }
}

fn suggestion(lead: Lead) -> Text {
  match lead {
    :follow_crumbs(room) => "Cakes leave crumbs. Try searching the {room.title}."
    :ask(question) => prompt(question)
    :search(room) => "There might be a clue in the {room.title}."
  }
}

table loose_end(missing: Missing) -> Str {
  :cake   => "the cake is still missing"
  :secret => "a secret is still missing"
  :both   => "the cake and a secret are still missing"
}

pub fn thought(hint: Hint) -> Text {
  match hint {
    :compare(room, time) => "Something in your notebook about the {room.title} at {clock(time)} doesn't fit. Compare it with your other notes for {clock(time)}."
    :investigate(lead) => suggestion(lead)
    :keep_looking(missing, lead) =>
      "You could name the thief now, but {loose_end(missing)}. {suggestion(lead)}"
    :name_the_thief => "Your notes rule out all but one person. When did the cake go, and who could have been in the Kitchen then? Close this box, then press a to name the thief."
    :guess => "Grandpa is at the door. You'll have to trust your nose, and name someone."
  }
}
