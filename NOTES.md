# Notes

## Open questions
- Is the hour before the party a real deadline? It's taken to be one, counted in actions and not in real time. When it runs out, she can still read her notebook and challenge, and has to name someone.
- Must she stand by a relative to challenge them? No, since the spec says that a challenge succeeds *exactly* when the two entries clash. She calls the fibber over.

## Rules that must always hold
1. A truthful relative tells me only what happened, and only what they could see from where they were.
2. My challenge works exactly when the two entries can't both be true.
3. The evidence that I can get leaves just one person who could have taken the cake, and that's who took it.
4. Whatever my notebook marks as sure is true, so it never clears the thief.
5. Every secret can be unlocked, and only someone who fibbed ever owns up.
6. If I make no wrong challenges, I have time to ask and search everything before the party.
