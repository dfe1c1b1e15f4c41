# Who Took the Cake

Grandpa's birthday cake has vanished, and his party starts in an hour. Walk around the house, follow the crumbs, and ask six relatives who they saw. Several are fibbing to hide harmless secrets. Catch them out with your notebook, and name the thief. Each case has its own house and its own afternoon.

    stet build
    tmp/main             # a random case
    tmp/main --case 12   # the same case every time

It needs a terminal of at least 80 by 24, and saves nothing.

## How to play
| Key | In the house | In the notebook |
|-|-|-|
| Arrows | Walk | Move to another room or time |
| Digits | Ask whoever is here about a time (1 minute) | Pick a note, or put it back |
| Enter | | Challenge with the two picked notes (2 minutes if you're wrong) |
| s | Search the room (2 minutes) | |
| n | Open the notebook | Close it |
| h | Get a hint | Get a hint |
| a | Accuse someone. You get one try | |
| ? | Read the rules | |
| q | Quit | Quit |

Clues never lie, and nobody fibs about seeing someone else or the cake. So a note is *sure* unless it's someone's own word that they were alone, which the notebook marks with a question mark. Confessions are sure too.

                 2:00       2:30       3:00       3:30       4:00
    The cake     there      ·          ·          ·          GONE
    Hall         ·          ·          M D G?     ·          ·

Here Mum says that only she and Dad were in the Hall at 3:00, but Gran says that she was there alone. Pick those two notes, and Gran has some explaining to do.

## What's proved
- A relative who isn't fibbing reports only true facts, about their own room or one that it has a door to.
- A challenge succeeds exactly when there's no way the afternoon could have gone that makes both notes true. After a success, at least one of the two is crossed out. Nothing but a fib that was picked is ever crossed out, and a failed challenge leaves the notebook as it was.
- Every sure note is true, so the sure notes never rule out the thief.
- An accusation is judged proved exactly when the sure notes leave only that person, and wrong exactly when it isn't the thief.

## What's checked for each case, before it's played
Every fib is false and can be caught, and all the evidence together leaves only the thief able to have taken the cake. The reasoning about who's left is proved. That a player can gather the same evidence within the hour is only tested.

## What's only tested
That a case is always found, that every room can be reached, the clock, the hints, the keys, and how facts are put into words and drawn. Generated cases are played to the end against a separate, plain model of the rules.
