# Who Took the Cake

This is a detective game for the terminal. Grandpa's birthday cake has vanished, and his party starts in an hour. You walk around the house, follow the crumbs, and ask six relatives who they saw. Several are fibbing to hide harmless secrets. Catch them out with your notebook, and name the thief.

## Running it
The game needs a terminal of at least 80 by 24, and saves nothing. Each case has its own house and afternoon, and a number always gives the same case.

    stet build
    tmp/main                      # a random case
    tmp/main --case 0             # the case with that number
    tmp/main --tricky             # a harder case, which can have a number too

## A first confession
1. Run `tmp/main --case 0`, and press Enter to start in the Kitchen.
2. Press → to walk into the Hall, and `s` to search it. A card says that nobody was there at 3:00.
3. Press ←, ↑ and ↑ to find Mum, and `3` to ask her about 3:00. She says that she was in the Hall.
4. Press `n` to open your notebook, `1` and `2` to pick those two notes, and Enter to challenge her.

> Mum turns pink. "All right, I wasn't in the Hall at 3:00."

## How to play
| Key | In the house | In the notebook |
|-|-|-|
| Arrows | Walk | Move to another room or time |
| Digits | Ask whoever is here about a time (1 minute) | Pick a note, or put it back |
| Enter | | Challenge with the two picked notes (2 minutes if you're wrong) |
| s | Search the room (2 minutes) | |
| n | Open the notebook | Close it |
| h | Get a hint | Get a hint |
| a | Accuse someone | Accuse someone |
| ? | Read the rules | |
| q | Quit | Quit |

The clock only moves when you spend minutes, so think for as long as you like. Hints are free, and give you one next step.

You can ask about any half hour from 2:00 to 4:30, but follow the crumbs first. A clue in the Kitchen shows when the cake was last seen, and one at the end of the crumbs shows that it had been hidden within two hours. The half hours in between are **the three times**. The theft was at one of them, and every fib is about one of them.

The only fib that anyone tells is that they were alone in some room, so the notebook puts a question mark on such a note. Every other note is **sure**, and so is a confession. Challenge with two notes that can't both be true, and the fibber owns up. Someone with a secret says where they really were, but the thief would "rather not say".

You get one accusation, from a lineup of the relatives. There's a star each for naming the thief, proving it, finding the cake and unlocking every secret. It's proof only if your sure notes leave one suspect, and until they do the lineup warns you. The doors and people's behaviour don't count.

A **tricky case** gives you 40 minutes, and searching every room and asking everyone about the three times takes 36. It also has one or two **shy** relatives, who are innocent, but fib and would "rather not say" just like the thief. No star needs their fibs caught. Until you have a note, `t` on the page of rules switches between the two levels.

## What's proved
The proofs are about the game's facts, and not the words or the drawing that show them. They take the notebook's word for which notes are sure.

- **The evidence is honest.** Clues and confessions are true. A relative who isn't fibbing reports only true facts, about their own room or one that it has a door to. Nobody repeats a fib that you've caught.
- **The notebook can be trusted.** It gains the whole of each answer, clue and confession, and loses nothing. Every sure note is true, and so is whatever its summaries give as sure.
- **Challenges are judged exactly.** One succeeds just when the two notes can't both be true. Any fib among those two is then crossed out, and nothing else ever is.
- **So are accusations.** One is wrong just when it isn't the thief, and proved just when the sure notes leave only that person.
- **There's enough time.** In an ordinary case, the hour never runs out unless you make a wrong challenge.
- **A hint's step is open to you.** It's an uncaught fib that your notes contradict, or a new search or question before time is up. A question comes only after the crumbs, and is about the three times. It asks where someone was, though a sure note already shows that, only when a star is missing and only questions of that kind are left.
- **The hints stop only when you can win all four stars,** unless you've wasted too much time. In an ordinary case you can spend 6 minutes on wrong challenges. In a tricky one you can spend 4 in all, on those and on questions outside the three times.
- **A tricky case's hints don't depend on which fibber is the thief,** so long as the fibs, the crumbs, the three times, your notes and your minutes are the same.

A solver checks each case before it's played, and throws away any that fails. It's proved that in a case that passes, you can reach every room and relative, every fib is false, and the two clues leave three times. If you search every room, ask everyone about those times and challenge each fib that your notes contradict, in any order, then you catch every fib and only the thief is left.

## What's only tested
- **The words.** A separate reader turns the notes, answers, clues, confessions and hints back into facts, which have to match. It skips the scenery, and of a secret or a motive it only checks that no other relative, room or time is named.
- **The screens.** Generated cases are played by the keys, from the screen alone. The notebook's question marks and summaries, the lineup's warning and the ending are compared with what was read and what really happened.
- **Shy relatives.** Tricky cases are played beside a twin in which the thief and a shy relative have changed places, and every page before the ending has to match for as long as the notes do.
- **The rest.** Tests cover that a case is always found, what each action costs, which step a hint picks and that it gives away no unheard fib, the map, the stars, the keys and quitting. Costs and hints are compared with a separate, plain model of the rules.
