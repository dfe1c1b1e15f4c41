# Notes

## Open questions
None.

## Rules that must always hold
1. A truthful relative tells me only what happened, and only what they could see from where they were.
2. My challenge works exactly when the two entries can't both be true.
3. The evidence that I can get leaves just one person who could have taken the cake, and that's who took it.
4. Whatever my notebook marks as sure is true, so it never clears the thief.
5. Every secret can be unlocked, and only someone who fibbed ever owns up.
6. If I make no wrong challenges, I have time to ask and search everything before the party.
7. What I read says what its fact does, and no more. So nobody fibs about the cake, not even the thief in passing.
8. The page of rules tells me every kind of note that I can trust, so I need nothing else to solve a case.
9. If I have made no wrong challenge, then whatever I've done so far, doing what the hints say from there wins all four stars before the party.
10. A hint never sends me to repeat a question or a search, or to do something that there's no time left for.

## Other rules
- Three or four relatives have a secret, and the thief may be one of them. The thief also fibs about the time of the theft, and when caught won't say where they really were.
- Until someone confesses, at least three people are suspects and nothing contradicts the thief's alibi.
- Nobody sees the thief take the cake. Otherwise, a witness may glimpse one person through a door.
- The thief carries the cake away between two half hours, so a room with crumbs may be noted as empty at the time of the theft.
- Anyone can reach any room between one half hour and the next.
- The Kitchen's clue and the hidden cake, at the end of the crumbs, narrow the theft down to three times.
- The hour is a real deadline, counted in actions and not in real time. When it runs out, she can still read her notebook and challenge, and has to name someone.
- She needn't stand by a relative to challenge them.
- A challenge and the "Proved it" star go only by what the notes say, and not by where a teller must have stood or how someone behaves when caught.
- Walking, hints, right challenges, and repeating a question or a search take no time. A search can start with one minute left.
- A hint points first to a fib that her notes contradict, even when the hour is up. It never names the thief or says what a secret is.
- With one suspect left and time to spare, a hint says that she could name the thief, and whether the cake, a secret or both are missing. It gives one step: along the crumbs if the cake is missing, and otherwise a new question or search. If nothing is missing or the hour is up, it only says to press a and name the thief.
- A fib that's crossed out stays in the notebook. Challenging it again succeeds, but unlocks nothing.
- Backing out of the lineup leads to the house, even if she opened it from the notebook.
- Any accusation ends the case and shows the real afternoon. There's a star each for naming the thief, proving it, finding the cake and unlocking every secret. The next case has the next number.
- The q key asks first if an unfinished case has any notes, in a window of any size. It also works while the box with a hint or a challenge's outcome is open, and that box is still there if she keeps going. Ctrl-C quits at once. In a window that's too small, the game waits.
