# Reviews

## 2027-01-09, at 16d71ff
**No bug was found.**

### For the owner to decide
1. **"Take the photo" gives up every pick that's left, with no warning and no way back.** Neither README.md nor "How to play" mentions it. It's the one colored button on the board whenever the portrait is full, even halfway through making room, when it sits beside "Keep". In deal 3, make the 13 picks in sitting.tests, hold Yusuf and choose Rex to go. Maeve is then offered for +2, but one tap on "Take the photo" discards both of the last picks, and "Take back" is gone. On a phone of 390 by 800, at picks 11 and 12, the button also lies under the second answer to "From which marriage?". A double tap there is harmless, but a second tap 0.54 seconds later ended a game with four picks left.
2. **A hint can ask for what no card can do.** In deal 6, at 45, make Amir (97) your mother's father. Living History's hint is then "Give Amir a parent.", though nobody in a deck is over 99. The ticket accepts impossible goals, but doesn't say what their hints should be.
3. **The build from before ages drops your age.** Given a game that was saved at 9, it shows you at 27, and after one pick there you're 27 in today's build too. README.md says that a game needn't outlast a rollback, but a tab left open across the update runs that build as well.

### What was tried
All of the page's trials were of the built site, in Chromium.
- 341 whole games, at ages from 8 to 60 and with reloads along the way, against a separate model of README.md's rules. It compared each card's figure, who is offered at each step of making room, the ★ and ! marks, blood relatives' labels, the goals' counts and the totals. Nothing differed, no pick took over 0.25 seconds, and no reload over 0.7.
- The endings of 128 of those games again, by touch at 390 by 800 and by mouse at 1024 by 700. Every choice landed, and the tree, goals, cards and warnings stayed in sight. No placard's text overflowed in any of the 341 photographs.
- 236 saved games with no age, from all four editions, against the builds at 3145b36 and 65ce5ad. Every family and score was the same.
- Double clicks and taps on people, on "Keep" and on the dialogs' buttons. Enter, Space and Escape at the question about marriages. Dark mode.
- Two tabs, with one playing while the other sets up a new game, and then replacing it. Storage that fills up during a game, which the page reports.
- Names with markup, emoji, Hebrew and Arabic, and a parent's or a rival's name, each through to the saved picture. Only a name with a control character couldn't be saved, and the page said so. Ages such as "+9", "008", "27.0" and "1e1".
- In tests that aren't committed: the tree's lines in 12,000 more families, with up to three people sent home, and the rivals' last picks in about 4,000 deals, none of which lowered a total.
