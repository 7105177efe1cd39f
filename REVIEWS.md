# Reviews

## 2027-01-09, a second review, at 880f2ee
**Two bugs were found.** Both were seen in the built site, in Chromium, which emulated the touch screens and the color settings.

### Bugs
1. **On a phone, a tap on one person can play the card on another, or be lost.**
   - **Input.** On a touch screen of 375 by 667, begin deal 231 with the name and age blank. Attach Ruth to Uma, Elena to Uma, Emeka and then Cleo to Uma (with Ruth), Rosa to Emeka, Lars to Boris, Dev to Ruth, Dot to Uma (with Ruth), Saul to Boris (with Lars), Ezra to Robin, Esme to Elena and Anika to Boris. Hold June, and tap Uma, whose refusal takes three lines. Then tap Robin's face, a quarter of the way down from its top.
   - **Right answer.** June joins as your daughter, and the total goes from 48 to 49. Robin has a green ring and is under the finger, and that's what the same tap does if Uma wasn't tapped first.
   - **What it did.** June was attached to Boris, in the row above: "June joined as half sister", and the total was 52. "Take back" is offered, but it wouldn't be after a game's last pick. A tap on the very middle of Robin's face did nothing but clear the refusal. At 360 by 740, a tap near the top of the face went to Boris too.
   - **At 390 by 800,** I saw only lost taps. In deal 72, attach Theo to Nadia, Hugo and then Tess to Nadia (with Theo), Ada to Cyrus, and Hana and then Mei to Robin. Hold Jonas, tap Nadia, and tap Robin's face a quarter of the way down. Jonas should join as your son, but isn't played.
   - **With no refusal first,** a tap can be lost too. At 390 by 664, in deal 73 at age 28, attach Luca to Sana, Cleo and then Otto to Luca, Greta to Saul, Leo to Greta, Ines to Sana and Yusuf to Leo. Hold Tariq and Basil, and tap the middle of Greta's face. "From which marriage?" should open, but it takes a second tap.
   - It's uncommon. Each case that I saw involved a child's card and someone who had married twice.
2. **The tree's names and ages can't be read when the browser darkens the page.**
   - **Input.** Begin any game with a dark high-contrast theme (`forced-colors: active` and `prefers-color-scheme: dark`), or with Chromium's automatic dark mode for web pages. The ordinary dark mode, which the last review tried, is a different setting.
   - **Right answer.** They can be read, as the rest of the page's text can. Ages decide where a card fits, and the refusals and warnings go by name.
   - **What it did.** In high contrast they're #33261d on black, a contrast of about 1.4 to 1. In automatic dark mode they can't be seen at all. The relationships under them are faint in both.

### What was tried
The last review's three questions for the owner still stand. Apart from the bugs above, nothing here went wrong.
- The rivals' rating, which the last review left out: 45,000 picks in 1,500 games of the fourth edition, against a separate model of README.md's rules. Each was legal, and the model rated no other pick higher. On one last pick in 3,000, a rival traded one met goal for another and finished two points below their best, which the rules allow.
- Whether each person stays under the pointer as the words below the tree change, in some hundreds of positions, at widths from 360 to 1366. That led to the first bug.
- Dragging and pinching the tree with a card in hand, swiping over it to scroll, right and middle clicks, and holding Enter or Space down on people and buttons. "Deal the cards" isn't under "Play again" at any of 12 sizes.
- A width of 320, a phone on its side, and a laptop's window at 200% zoom. At a width of 961, "second husband" is 5 pixels too wide for its card.
- 15 damaged or odd saves, storage that's blocked or cleared during a game, and a tab that comes back by the Back button or from being frozen, after another has played.
- Huge, full-width and oddly spaced numbers in the form. Saving a photograph while zoomed in, on a rival's tab, and after "Take another". In 210 photographs, no head hid the end of a placard's label.

## 2027-01-09, at 16d71ff
**No bug was found.**

### For the owner to decide
1. **"Take the photo" gives up every pick that's left, with no warning and no way back.** Neither README.md nor "How to play" mentions it. It's the one colored button on the board whenever the portrait is full, even halfway through making room, when it sits beside "Keep". In deal 3, make the 13 picks in sitting.tests, hold Yusuf and choose Rex to go. Maeve is then offered for +2, but one tap on "Take the photo" discards both of the last picks, and "Take back" is gone. On a phone of 390 by 800, at picks 11 and 12, the button also lies under the second answer to "From which marriage?". A double tap there is harmless, but a second tap 0.54 seconds later ended a game with four picks left.
2. **A hint can ask for what no card can do.** In deal 6, at 45, make Amir (97) your mother's father. Living History's hint is then "Give Amir a parent.", though nobody in a deck is over 99. The ticket accepts impossible goals, but doesn't say what their hints should be.
3. **The build from before ages drops your age.** Given a game that was saved at 9, it shows you at 27, and after one pick there you're 27 in today's build too. README.md says that a game needn't outlast a rollback, but a tab left open across the update runs that build as well.

### What was tried
All of the page's trials were of the built site, in Chromium.
- 341 whole games, at ages from 8 to 60 and with reloads along the way, against a separate model of README.md's rules. It compared each card's figure, who is offered at each step of making room, the ★ and ! marks, blood relatives' labels, the goals' counts and the totals. Nothing differed, no pick took over 0.25 seconds, and no reload over 0.7.
- The endings of 128 of those games again, by touch at 390 by 800 and by mouse at 1024 by 700. Every choice landed, and the tree, goals, cards and warnings stayed in sight. No placard's text overflowed in any of the 341 photographs.
- 236 saved games with no age, from all four editions, against the builds at 3145b36 and 65ce5ad. Every family and score was the same.
- Double clicks and taps on people, on "Keep" and on the dialogs' buttons. Enter, Space and Escape at the question about marriages. Dark mode.
- Two tabs, with one playing while the other sets up a new game, and then replacing it. Storage that fills up during a game, which the page reports.
- Names with markup, emoji, Hebrew and Arabic, and a parent's or a rival's name, each through to the saved picture. Only a name with a control character couldn't be saved, and the page said so. Ages such as "+9", "008", "27.0" and "1e1".
- In tests that aren't committed: the tree's lines in 12,000 more families, with up to three people sent home, and the rivals' last picks in about 4,000 deals, none of which lowered a total.
