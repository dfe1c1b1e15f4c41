# Reviews

## 2027-01-07, at 96e6a09
**No bug found.** I tried:
- Following the hints in 35,000 cases of each level, the largest numbers among them, and in 30,000 of the tricky ones after two wrong challenges. All won four stars, with no panic.
- Playing 32 games to the ending by their keys, in the built program on a terminal.
- Random keys, in one burst and one at a time; function keys, a paste and stray bytes; windows from 1 by 1 to 400 by 120; Ctrl-Z, Ctrl-C and SIGTERM; bad options, no terminal, and the case after 4294967295.

### For the owner to decide
These are gaps that README.md or NOTES.md names, or that follow from the ticket. The worst is first.

1. **Hints still ask what the notebook is sure of, sometimes many times running.** The ticket says never, and NOTES.md's open question says why they do. Doing only what they say, she meets this in 77 of ordinary cases 0 to 199 and 54 of the tricky ones. In ordinary case 62, with 21 minutes left, twelve hints in a row are of this kind. Eleven of the answers only confirm where she knew someone was, and the twelfth has the glimpse that she needs. Case 185 has fifteen such hints. Each says "You haven't asked yet", with nothing about why it's worth a minute.
2. **Passing over a question can cost far more time than it saves.** If she needs that answer, an ordinary case's hints first search every room and ask about the times at which nobody fibs. They now take longer than before the ticket in 41 of cases 0 to 199. Case 3 ends with 19 minutes left where it had 41, and case 187 with 14 where it had 40. It can cost a star: in case 62, after five wrong challenges, time runs out with a secret missing, where the old hints won all four. That's outside what README.md promises, and the order is the ticket's. On the whole the new hints do better: after eight wrong challenges they miss a star in 4 of those cases, and the old ones in 26.
3. **A sound proof that uses the map is called a hunch.** Follow the hints in ordinary case 15 until Dad has answered about 4:00, with 44 minutes left. Dad could only have taken the cake at 3:00, but he spotted Auntie Flo in the Garden then, and the Kitchen has no door to the Garden. That leaves Uncle Ted. Naming him gets "your notes hadn't ruled out Dad", and no "Proved it" star. Following the hints passes such a moment in 7 of ordinary cases 0 to 199. README.md gives this rule, but the page of rules in the game doesn't.

## 2027-01-07, at 924ddd2
**No bug found.** This review looked where the one above didn't. I tried:
- NOTES.md's rules about secrets, shy relatives and the thief's getaway, in 4,000 cases of each level. When the hints ended, the whereabouts and the cake's row that the lineup shows always left only the thief.
- Whether the text fits: a hunch and a wrong accusation in 4,000 tricky cases, and every square of a full notebook, the lineup and the winning ending in 400 cases of each level. Nothing was cut off.
- Doing things twice: asking someone who has confessed, challenging a fib that's crossed out, and shrinking the window and typing while a hint is open and a note is picked.
- The built program on a terminal that hangs up or has no size, with input or output redirected, with NO_COLOR and other values of TERM, and after SIGHUP, SIGINT and SIGQUIT. Also mouse reports and terminal replies, which it ignores, and an arrow key that arrives in two pieces. If those are 60 ms apart, Up opens the lineup, which loses nothing.
- 1,500 tricky cases in one run, by the p key. None took over 0.12 seconds, and memory stayed under 4 MB.

### For the owner to decide
The three gaps above still stand. These are further ones, and the worst is first.

1. **In an ordinary case, the hints often expose the thief before naming them counts as proof.** Only the thief says "I'd rather not say" at that level. In case 0, search the Kitchen, the Hall and the Garage, ask Uncle Ted, Auntie Flo and Ben about 3:00, and challenge the two notes about the Garden. The hint sends her to the Study's notes, and Uncle Ted is caught and won't say where he was. Naming him gets "your notes hadn't ruled out Mum, Dad, Gran, Auntie Flo and Ben", with no "Proved it" star and no second try. Following the hints passes such a moment in 157 of cases 0 to 199. README.md says that behaviour is only grounds for a hunch. An ordinary case's page of rules doesn't, and the lineup gives no warning.
2. **Someone who has confessed tells the same fib again.** In case 0, search the Hall, ask Mum about 3:00 and challenge those two notes. She admits that she was in the Lounge. Ask her about 3:00 again, and she says "At 3:00 I was in the Hall, all by myself", while the Ask panel says Lounge. It's free and the notebook stays right, so it may be meant as a replay. But nothing on that page says so, and a child may doubt the confession. NOTES.md doesn't say which answer she should get.
3. **In a tricky case, nothing says when the spare minutes have gone.** README.md promises every star only if she wastes at most 4. I asked the first few relatives about all six times, as a child might after an ordinary case, and then followed the hints in cases 0 to 199. Two relatives waste 6 minutes, and cost a star in 2 cases. Three cost one in 72, and four in 150. In tricky case 100, after Mum and Dad, the hints run out of time with Dad and Auntie Flo both suspects. The page of rules does tell her to follow the crumbs first.
