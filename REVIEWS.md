# Reviews

## 2027-01-07, at 96e6a09
**No bug found.** I tried:
- Following the hints in 35,000 cases of each level, the largest numbers among them, and in 30,000 of the tricky ones after two wrong challenges. All won four stars, with no panic.
- Playing 32 games to the ending by their keys, in the built program on a terminal.
- Random keys, in one burst and one at a time; function keys, a paste and stray bytes; windows from 1 by 1 to 400 by 120; Ctrl-Z, Ctrl-C and SIGTERM; bad options, no terminal, and the case after 4294967295.

### For the owner to decide
These are gaps that README.md or NOTES.md names, or that follow from the ticket. The worst is first.

1. **Hints still ask what the notebook is sure of, sometimes many times running.** The ticket says never, and NOTES.md's open question says why they do. Doing only what they say, she meets this in 77 of ordinary cases 0 to 199 and 54 of the tricky ones. In ordinary case 62, with 21 minutes left, twelve hints in a row are of this kind. Eleven of the answers only confirm where she knew someone was, and the twelfth has the glimpse that she needs. Case 185 has fifteen such hints. Each says "You haven't asked yet", with nothing about why it's worth a minute.
2. **Passing over a question can cost far more time than it saves.** If she needs that answer, an ordinary case's hints first search every room and ask about the times at which nobody fibs. They now take longer than before the ticket in 41 of cases 0 to 199. Case 3 ends with 19 minutes left where it had 41, and case 187 with 14 where it had 40. It can cost a star: in case 62, after five wrong challenges, time runs out with a secret missing, where the old hints won all four. That's outside what README.md promises, and the order is the ticket's. On the whole the new hints do better: after eight wrong challenges they miss a star in 4 of those cases, and the old ones in 26.
3. **A sound proof that uses the map is called a hunch.** Follow the hints in ordinary case 15 until Dad has answered about 4:00, with 44 minutes left. Dad could only have taken the cake at 3:00, but he spotted Auntie Flo in the Garden then, and the Kitchen has no door to the Garden. That leaves Uncle Ted. Naming him gets "your notes hadn't ruled out Dad", and no "Proved it" star. Following the hints passes such a moment in 7 of ordinary cases 0 to 199. README.md gives this rule, but the page of rules in the game doesn't.
