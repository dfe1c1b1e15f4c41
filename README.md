# Who Took the Cake

Grandpa's birthday cake has vanished, and his party starts in an hour. Walk around the house, follow the crumbs, and ask six relatives who they saw. Several are fibbing to hide harmless secrets. Catch them out with your notebook, and name the thief. Each case has its own house and its own afternoon.

    stet build
    tmp/main                      # a random case
    tmp/main --case 12            # the same case every time
    tmp/main --tricky --case 12   # a tricky case, with or without a number

It needs a terminal of at least 80 by 24, and saves nothing.

## How to play
| Key | In the house | In the notebook |
|-|-|-|
| Arrows | Walk | Move to another room or time |
| Digits | Ask whoever is here about a time (1 minute) | Pick a note, or put it back |
| Enter | | Challenge with the two picked notes (2 minutes if you're wrong) |
| s | Search the room (2 minutes) | |
| n | Open the notebook | Close it |
| h | Get a hint | Get a hint |
| a | Accuse someone. You get one try | Accuse someone |
| ? | Read the rules | |
| q | Quit | Quit |

Clues never lie, and nobody fibs about seeing someone else or the cake. So a note is *sure* unless it's someone's own word that they were alone, which the notebook marks with a question mark. Confessions are sure too.

                 2:00       2:30       3:00       3:30       4:00
    The cake     there      ·          ·          ·          GONE
    Hall         ·          ·          M D G?     ·          ·

Here Mum says that only she and Dad were in the Hall at 3:00, but Gran says that she was there alone. Pick those two notes, and Gran has some explaining to do. If you ask her again after that, she owns up again.

A challenge and the "Proved it" star go only by what the notes say: where a teller must have stood, and how someone behaves when caught, are grounds for a hunch and no more. The lineup warns you for as long as your notes leave more than one suspect.

The Kitchen's clue and the hidden cake leave three times, and every fib is about one of them.

A hint points to a fib that your notes contradict, or else to the crumbs, and once those are finished to a search or a question about the three times. You can ask about any time yourself. A hint passes over a question if a sure note already shows where that relative was then, though you can still ask it yourself. It only comes back to such a question when a star is still missing and it has nothing else to suggest, since you can't catch a fib that you haven't heard, and a relative may have glimpsed someone. Then it tells you to "ask anyway", and why.

## Tricky cases
Once you've learned the game, start it with `--tricky`, or press t on the page of rules before you have any notes. That switches between the two levels' cases of the same number, and the next case keeps the level.

- **You have 40 minutes,** which is too few to ask everything. Searching every room and asking everyone about the three times takes 36 minutes, so you have 4 to spare.
- **One or two innocent relatives are shy.** They fib too, and when caught they'd "rather not say", just like the thief. Only other evidence clears them, so work out when the cake went and who could have been in the Kitchen. The lineup shows the cake's row to help with that. A shy fib isn't a secret, and no star needs it caught. The ending tells what they were really doing.

## What's proved
These are about the facts in the game. None of them covers the words or the drawing that show a fact to you. Those that speak of sure notes go by the notebook's own marking. That it doubts only someone's word that they were alone is only tested.

- A relative who isn't fibbing reports only true facts, about their own room or one that it has a door to. Clues and confessions are true too. A clue is about its own room or the cake, and the confession of a secret says where the fibber was at the time of the fib.
- A door always lets you through, and walking takes no time.
- Asking or searching puts the whole answer or clue in the notebook, and nothing else. It's refused only if there's nobody to ask, or if it's new and time is up. No note is ever lost.
- No answer has a fib that you've already caught. A relative owns up in place of answering only if you've caught their fib about that time.
- A challenge succeeds exactly when there's no way the afternoon could have gone that makes both notes true. A failed one leaves the notebook as it was.
- After a successful challenge, at least one of the two notes is crossed out. Any fib that you picked is crossed out, and nothing else ever is. The challenge reports just the fibs that it has newly caught, and the notebook gains their confessions and nothing more.
- Every sure note is true, so the sure notes never rule out the thief.
- Whatever the grid, the Ask panel and the lineup give as sure is true. If a sure note puts someone in a room, they give that as sure. That they leave out nothing else is only tested.
- An accusation is judged proved exactly when the sure notes leave only that person, and wrong exactly when it isn't the thief.
- Your notes leave several suspects exactly when naming the thief wouldn't be judged proved. That the lineup shows its warning just then is only tested.
- In an ordinary case, unless you make a wrong challenge, the hour never runs out.
- There's always a hint to give. Any step that it gives is still open to you: a fib that your notes contradict and you haven't caught, or a new question or search before time is up. It gives no step only if time is up, or naming the thief would win all four stars.
- A hint passes over a question if a sure note already puts that relative in a room at that time. It comes back to one only if a star is still missing, you've searched every room, and no other question about the three times is left. It's marked as one to ask anyway just when such a note exists. The answer may still tell you nothing new.
- A hint suggests a question only once you've searched all along the crumbs, and never one outside the three times.
- The hints stop only when naming the thief would win all four stars, unless you've wasted too much time. In an ordinary case, you can spend 6 minutes on wrong challenges, and ask whatever you like. In a tricky case, you can spend 4 in all, on wrong challenges and on questions outside the three times.
- In a tricky case, a hint treats the thief's fib just like a shy relative's. If those two had changed places, and the fibs, the crumbs, the three times, your notes and your minutes were the same, you'd get the same hint. That it gives away nothing about a fib that you haven't heard is only tested.

## What's checked for each case, before it's played
A solver checks each random draft, and one that fails is thrown away. It's proved that, thanks to that check, this holds of every case that's played:

- You can walk from any room to any other, and every relative is in a room where you can ask them.
- Every fib is false. The fibber was in another room, and one with a secret was alone there.
- The clues at the two ends of the crumbs leave three times.
- If you ask every question about the three times, search every room and challenge each fib that your notes contradict, in any order, then you catch every fib, and your notes leave only the thief.

## What's only tested
- **The words.** A separate reader turns them back into facts, and fails on a sentence that it doesn't know. It reads every note, clue and hint that could be worded, and each kind of answer for every person, room and time. In generated cases, it holds the interviews, searches, confessions, what someone who has been caught says when asked again, the thief's last speech and where the ending puts a shy relative against the real afternoon. Of a secret, a motive or what a shy relative was doing, it only checks that no other relative, room or time is named. On the page of rules, it reads which evidence can be trusted. It doesn't read the rest of that page, or the scenery.
- **The screens.** Generated cases of both levels are played to the end by the keys, from what's on the screen alone, and trusting only what the page of rules promises. On the way, the grid, the notebook's lists, the Ask panel, the lineup and the ending's table are compared with the real afternoon, and with what she has read. The lineup's warning is compared with the star that naming the thief would win, whoever is chosen. A fib has to leave the house's panel once it's caught.
- **Shy relatives.** That there are one or two, that their stories and the thief's fall in the same ways, and that the screens treat them alike. For that, tricky cases are played beside a twin in which the thief and a shy relative have changed places, and every page has to match, colours and all, for as long as the notes do.
- **The rest.** That a case is always found and needs its confessions, what each action costs, which step a hint picks and what it says is missing, the map, the stars, the keys and quitting. Generated cases are played thoroughly, carelessly and by the hints, against a separate, plain model of the rules. The hints are followed to all four stars, both from the start and from partway through.
