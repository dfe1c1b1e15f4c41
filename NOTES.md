# Notes

"I" and "she" are the player. README.md explains sure notes, shy relatives and the three times.

## Rules that must always hold
1. A truthful relative tells me only what happened, and only what they could see from where they were.
2. My challenge works exactly when the two notes can't both be true.
3. Searching every room and asking everyone about the three times gives me enough to catch every fib, and to leave just one person who could have taken the cake. That's who took it.
4. Whatever my notebook marks as sure is true, so it never clears the thief.
5. Only someone who fibbed ever owns up, and nobody tells me a fib that I've already caught.
6. What I read says what its fact does, and no more. So nobody fibs about the cake, not even the thief in passing.
7. The page of rules tells me every kind of note that I can trust, so I need nothing else to solve a case.
8. In an ordinary case, if I make no wrong challenges, I have time to ask and search everything before the party.
9. Whatever I've done so far, doing what the hints say from there wins all four stars, unless I've wasted too much time. In an ordinary case I can spend 6 minutes on wrong challenges. In a tricky case I can spend 4 in all, on wrong challenges and on questions outside the three times.
10. A hint never sends me to repeat a question or a search, to ask outside the three times, or to do something that there's no time left for. It asks where someone was when my notebook is already sure of it only if a star is still missing, every room is searched and no other question about the three times is left.
11. Until I accuse someone, the game treats the thief and a shy relative alike, in words, colours, counts and hints. Only what my notes say tells them apart.
12. The lineup warns me exactly when naming the thief wouldn't win "Proved it".

## Other rules

### The afternoon
- Three or four relatives have a secret, and the thief may be one of them. The thief also fibs about the time of the theft.
- Until someone confesses, at least three people are suspects. In an ordinary case, nothing contradicts the thief's alibi until then.
- Nobody sees the thief take the cake. Otherwise, a witness may glimpse one person through a door.
- Anyone can reach any room between one half hour and the next. The thief carries the cake away then, so a room with crumbs may be noted as empty at the time of the theft.

### Time
- Walking, hints, right challenges, and repeating a question or a search take no time. A search can start with one minute left.
- When time runs out she learns nothing new from a question or a search, but can still read her notebook and challenge, and has to name someone.

### Fibs
- She needn't stand by a relative to challenge them.
- A fib that's crossed out stays in the notebook. Challenging it again succeeds, but unlocks nothing.
- Asked again about a fib that she has caught, a relative says "You caught me!", and then where they really were if it hid a secret, or else that they weren't in that room and would rather not say. That changes no note, and works when time is up.
- If a fib is the last thing that she heard in the house, catching it puts the room's description back in its place.

### Hints
- A hint never names the thief or says what a secret is. It gives the first of these steps that's open to her:
  1. A fib that her notes contradict, even when time is up. An ordinary case keeps the thief's for last. A tricky case takes them as the notebook's grid does, by time and then by room.
  2. The next room along the crumbs, even if she came across the cake by luck.
  3. A question about a time at which the cake could still have gone, then a search, then another question about the three times. This passes over a question if a sure note puts that relative in a room at that time. A note about another time doesn't count, nor does one that only shows where they weren't.
  4. A question that was passed over, in the same order, but starting with relatives whom her notes don't show in company. The hint says that her notes show where they were, but to ask anyway, in the same words whatever the answer will be.
- With one suspect left, a hint for a question or a search also says that she could name the thief, and whether the cake, a secret or both are missing. If nothing is missing or time is up, it gives no such step, and only says to name the thief.

### Pages
- Both levels' pages of rules say that only her notes count as proof. A tricky case's also gives the 40 minutes, and says that they're too few to ask everything, that the crumbs show which times matter, and that someone who won't say where they were may be innocent.
- The lineup has the notebook's row for the cake, above the relatives. Its warning about a hunch is the same whoever she chooses, or if she has chosen nobody.
- Backing out of the lineup leads to the house, even if she opened it from the notebook.
- Any accusation ends the case and shows the real afternoon. The next case has the next number, and the same level. After 4294967295 comes 0.
- The q key asks first if an unfinished case has any notes, in a window of any size. It also works while the box with a hint or a challenge's outcome is open, and that box is still there if she keeps going. Ctrl-C quits at once.
- In a window that's too small, the game waits. In a larger one, the page is centred.

### Tricky cases
- A tricky case has a house and an afternoon of its own, so the t key starts the other level's case afresh.
- Each shy relative fibs about being alone at one time, which may be the time of the theft, and may have a secret at another. Catching a shy fib adds no note.
- The thief's story and a shy relative's are equally likely to fall to a clue, to a witness, or only to a confession. No two in one case fall the same way.
- Two of the secrets are about the time of the theft. If a shy fib is about another time, someone saw the cake or its empty stand then.
- The ending tells what each shy relative was doing, caught or not, and marks their fib as it does a secret's.
