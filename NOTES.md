# Notes

## Rules that must always hold
1. A truthful relative tells me only what happened, and only what they could see from where they were.
2. My challenge works exactly when the two entries can't both be true.
3. The evidence that I can get leaves just one person who could have taken the cake, and that's who took it.
4. Whatever my notebook marks as sure is true, so it never clears the thief.
5. Every secret can be unlocked, and only someone who fibbed ever owns up.
6. In an ordinary case, if I make no wrong challenges, I have time to ask and search everything before the party.
7. What I read says what its fact does, and no more. So nobody fibs about the cake, not even the thief in passing.
8. The page of rules tells me every kind of note that I can trust, so I need nothing else to solve a case.
9. In an ordinary case, if I have made no wrong challenge, then whatever I've done so far, doing what the hints say from there wins all four stars before the party. Asking about any time myself never spoils that.
10. A hint never sends me to repeat a question or a search, or to do something that there's no time left for.
11. Until I accuse someone, the game treats the thief and a shy relative alike, in words, colours, counts and hints. Only what my notes say tells them apart.
12. In a tricky case, if I've spent at most 4 minutes on wrong challenges and on questions outside the three times, then whatever else I've done, doing what the hints say from there wins all four stars.
13. A hint never asks me where someone was when my notebook is already sure of it, unless a star is still missing, every room is searched and no other question about the three times is left.
14. The lineup warns me exactly when naming the thief wouldn't win "Proved it".
15. Nobody tells me a fib that I've already caught.
16. A hint never suggests a question outside the three times that the crumbs leave.

## Other rules
- Three or four relatives have a secret, and the thief may be one of them. The thief also fibs about the time of the theft, and when caught won't say where they really were.
- Until someone confesses, at least three people are suspects. In an ordinary case, nothing contradicts the thief's alibi until then.
- Nobody sees the thief take the cake. Otherwise, a witness may glimpse one person through a door.
- The thief carries the cake away between two half hours, so a room with crumbs may be noted as empty at the time of the theft.
- Anyone can reach any room between one half hour and the next.
- The Kitchen's clue and the hidden cake, at the end of the crumbs, narrow the theft down to three times. Every fib is about one of them. Searching every room and asking everyone about those times is always enough to catch every fib and leave only the thief.
- The party is a real deadline, counted in actions and not in real time. When time runs out, she can still read her notebook and challenge, and has to name someone.
- She needn't stand by a relative to challenge them.
- A challenge and the "Proved it" star go only by what the notes say, and not by where a teller must have stood or how someone behaves when caught. Both levels' pages of rules say that only her notes count as proof.
- Walking, hints, right challenges, and repeating a question or a search take no time. A search can start with one minute left.
- A hint points first to a fib that her notes contradict, even when time is up. It never names the thief or says what a secret is.
- After any contradicted fib, hints finish the crumbs before any question, even if she came across the cake by luck.
- With one suspect left and time to spare, a hint says that she could name the thief, and whether the cake, a secret or both are missing. It gives one step: along the crumbs if their trail isn't all searched, and otherwise a new question or search. If nothing is missing or time is up, it only says to press a and name the thief.
- At both levels, a hint passes over a question if a sure note puts that relative in a room at that time: a clue, a companion's word or a glimpse. A note about another time doesn't count, nor does one that only shows where they weren't. She may still ask it herself, for the usual minute.
- When only such questions are left and a star is missing, a hint goes back to them in its usual order, but starts with relatives whom her notes don't show in company, since only they could be fibbing. It says that her notes show where they were, but to ask anyway, in the same words whatever the answer will be.
- A fib that's crossed out stays in the notebook. Challenging it again succeeds, but unlocks nothing.
- Asked again about a fib that she has caught, a relative says "You caught me!", and then where they really were if it hid a secret, or else that they weren't in that room and would rather not say. That changes no note, and works when time is up. A fib that she hasn't caught is repeated.
- If a fib is the last thing that she heard in the house, catching it puts the room's description back in its place.
- The lineup has the notebook's row for the cake, above the relatives. Its warning about a hunch is the same before and after she chooses, whoever she chooses, and she can still name anyone.
- Backing out of the lineup leads to the house, even if she opened it from the notebook.
- Any accusation ends the case and shows the real afternoon. There's a star each for naming the thief, proving it, finding the cake and unlocking every secret. The next case has the next number, and the same level.
- The q key asks first if an unfinished case has any notes, in a window of any size. It also works while the box with a hint or a challenge's outcome is open, and that box is still there if she keeps going. Ctrl-C quits at once. In a window that's too small, the game waits.
- While she has no notes, the page of rules offers t, which starts the other level's case of that number afresh. A tricky case has a house and an afternoon of its own.
- A tricky case gives her 40 minutes. Searching every room and asking everyone about the three times takes 36.
- In a tricky case, of several contradicted fibs, hints pick the one that comes first in the notebook's grid, by time and then by room.
- In a tricky case, one or two innocent relatives are shy. Each fibs about being alone at one time, which may be the time of the theft, and may have a secret at another. When caught, they say what the thief says, and add no note. A shy fib isn't a secret, and no star needs it caught.
- In a tricky case, the thief's story and a shy relative's are equally likely to fall to a clue, to a witness, or only to a confession. No two in one case fall the same way.
- In a tricky case, two of the secrets are about the time of the theft. If a shy fib is about another time, someone saw the cake or its empty stand then.
- The ending tells what each shy relative was doing, caught or not, and marks their fib as it does a secret's.
- A tricky case's page of rules gives the 40 minutes, and says that they're too few to ask everything, that the crumbs show which times matter, and that someone who won't say where they were may be innocent.
