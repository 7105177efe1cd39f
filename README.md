# Room in the Family Photo
This is a card game for you and two computer rivals, played in a browser. You keep a card such as *somebody's daughter* or *somebody's second husband*, decide who the somebody is, and score for the cousins, aunts and half siblings that result. At the end each family poses for a photograph, which you can save.

## Your first game
Run this in the project's folder, and open http://127.0.0.1:8080.

    stet run --watch

1. Leave the name and age blank, type 3 as the deal number, and press "Deal the cards". You're Robin, 27, and your parents are Flo, 49, and Leo, 51.
2. Choose Rufus's card. The page asks, "Whose father is Rufus? Choose someone with a green ring."
3. Choose Flo. The page says, "Rufus joined as grandfather. Pick a card from this pack." You have 1 point, and your goal Spoiled Rotten is at 1 of 3.
4. Choose Rex's card, and then Flo. The page says, "Rex joined as brother. Pick a card from this pack." You have 2 points.

You can play by mouse, touch or keyboard, and the game is kept across a reload. It's written in Stet, whose pages are experimental, and has only been tried in Chromium.

## The rules
**The draft.** There are three rounds, each of five picks from packs of six. Packs go left, right and left, and a pack's last card is thrown away. You attach the card that you pick, or discard it. Until the game ends you can take back your latest pick, even though you've seen the next pack, and anyone it sent home comes back.

**Your family.** A portrait has 16 seats, and starts with you and your parents. You're the age that you give, from 8 to 60, and the rivals are 27. Your age counts like anyone else's, so it may make a goal easier, harder or impossible, but a deal number gives the same cards and goals at every age. Each player's mother is 49, or 18 years older than them if that's more, and their father is two years older than she is. So from 31 on you can't have an older full sibling, and from 47 on both parents count toward The Old Guard.

**Who fits where.**
- A parent is 18 to 50 years older than each child. A mother card can't go to someone who has a mother, and likewise a father card.
- A couple or a single parent has up to four children, within 20 years of each other.
- Anyone can marry anyone, up to twice, if both are 21 or over and within 20 years of each other. Whoever marries a single parent becomes the children's other parent.

**Points.** A half sibling scores 4, a cousin 3, an aunt, uncle, niece or nephew 2, and any other newcomer 1. You and your parents score nothing. Only blood ties get the higher scores, and half, great and removed ones get them in full. The highest total wins, and a tie is shared.

**Goals.** Each player has three of the sixteen secret goals. A goal pays once, counts each person once, and counts half relatives unless it says "full". Full siblings of the same age are twins.

**Making room.** To play a card that lacks seats, you send home exactly as many people as it lacks seats. Nobody goes otherwise. They leave one at a time, and the card is then attached to someone who stays. You can't send home yourself, your parents or anyone's only link to you. Nor can you send the first spouse of someone who has remarried, or the second while they have a child together.

Whoever goes leaves for good, and their marriage no longer counts, so a "first wife" is a "wife" once the second has gone. The rest look as they did, and are related as they were. Points and goals are judged from them alone, so a met goal can be lost, and met again.

**Ending early.** Once your portrait is full, "Take the photo" ends the game, with no way back. You give up your remaining picks, and the rivals still make theirs. It always asks first, and says how many picks that is. No pick is given up unless you agree to that or discard a card.

## Reading the page
**The first screen.** An age is a whole number, with any spaces around it, and blank means 27. For a wrong age the screen says what's allowed, and no game begins. The faces to choose from are your age, or 27 while it's blank or wrong, and the screen says that the deck suits 27 best. The next game's form starts with the last game's name and age.

**Choosing.** Choose a card, and then someone with a green ring. To make room, you first choose who goes, from those in orange squares, whose going can leave the card a place. The page names each of those steps, and choosing anyone else tells you why they won't do. Nothing happens until the last choice. Before it, "Keep" undoes the latest choice of who goes, and putting the card down undoes them all.

A tap chooses whoever the finger came down on, which a phone may take to include a near miss, and a click chooses only the person under it. The tree stays still whoever is pointed at.

**Figures and marks.** Every figure is the net change in your total, and is green only if it's above zero. A card, and each person offered, shows the best that's still possible. A ★ on a card, a person or a goal means that a goal's count could end higher than it is before the pick, given your choices so far. A met goal gets no ★, and nor does a relative who only prepares the way. Without your pointing at anyone, the page names and marks each person whose choice would lose a met goal whatever comes next. A loss that depends on a later choice is told then.

**Hints.** A goal that nobody counts toward yet has a hint. It never asks for someone who's already in the tree, and asks only for steps that some deck's cards could take, at the ages in your tree. If there's none, it says whom no card could be. Hints don't consider which cards, or how many picks or seats, are left, and only Living History's tells whether the whole goal can be met. That one names the grandparents who could be given a parent, or else asks for a younger one. From 44 on no deck has a great-grandparent for you, so it says that the goal can't be met at your age.

**The question before the photo.** Declining, or Escape, leaves the card in hand and whoever is chosen to go. A second tap in the same place, or a held Enter, doesn't agree. The question goes away if another tab plays.

**The photographs.** Everyone's placard gives their relationship to that family's player. A list names each of them once, with their age and that relationship, from the back row to the front and from left to right. "Take another" moves nobody, and the saved picture leaves out the list. Those who were sent home are named in the news of that pick, and listed apart in the results.

**On any screen.** A tree's lines lead only to real parents, children, siblings and partners. Only one household's lines are joined, and where two households' lines cross, one hops over the other. Every line is seen whole unless you zoom in, and no badge covers one. A phone of 390 by 800 shows all of the first screen, and then the tree, all six cards and each goal's name and count together. On a narrow screen, the scores come before the photograph and its list. In a high-contrast theme or an automatic dark mode, the tree keeps its light paper and faces keep their colors, and the rest of the page stays light where the browser allows that.

## How the rivals pick
A rival makes the pick that takes them furthest toward their own goals, and goes by points only in a tie.
- **Progress.** Each person toward a goal is worth their share of its reward, beginning a goal is worth half a share more, and meeting it is worth the reward again. So a rival may pass up meeting one goal for more progress on the others.
- **Groundwork** begins a goal too. It's a relative through whom one more card could count, such as an aunt for a goal of cousins. For cousins once removed, it's also an aunt or uncle who needs two. A deck has to be able to hold such cards, and a pick has to be left for each. Only Cousin Club, Little Uncle, Better Halves, The Fun One, Who Is That? and Living History have groundwork.
- **Reach.** Progress counts only if enough picks are then left to meet the goal, given the best of cards. So on the last pick a rival either meets a goal or goes by points. Reach doesn't count relatives who only link a goal's people to the tree, such as the cousin above a cousin once removed, so a rival can still go on with a goal that can't be met.
- **Seats.** While there's a later pick for every empty seat, keeping a seat counts as one point in a tie. A rival makes room by your rules, rates that like any other pick, and discards when that's as good. In a full portrait a discard keeps no seat, so they make room for a net gain of one. They keep nobody for the sake of a goal that a discard would put out of reach too.

## Games from earlier editions
A game in progress has to outlast an update, but needn't outlast a rollback. A saved game keeps the rules and the rivals that it began with, and you're 27 in one that was saved without an age. New games are of the fourth edition. In the first three nobody goes home, and seats limit reach and groundwork as picks do. Rivals of the first two go on with a goal that's out of reach, and those of the first also count groundwork that no card could build on.

## What's proved
These hold for every family and every card, within three limits:
- Apart from the question that "Take the photo" asks, they're about what the rules work out, and not about the page. Reading the form, which person a click chooses, and every figure, ★, warning, label and age that's shown are only tested.
- They don't rule out a crash or a hang, except in the two steps of attaching a card and sending people home.
- The proofs have their own wording of each rule, and share the code's one-line definitions of a parent, a full sibling and a partner. For who can go home and what each goal asks for, it's only tested that this wording means what the English says.

**The family**
- Nobody is their own ancestor, every parent is 18 to 50 years older than their children, and no family has more than 16 people. The limits on partners, siblings and the number of children hold too, whoever has gone home.
- Everyone has at most two parents and at most two marriages, and is related to you in exactly one way.
- Each person's blood tie to you, or their lack of one, is the one that the tree's parents and children give.

**Playing a card**
- A card is accepted exactly where the rules allow it, with as many going home as it lacks seats. In the first three editions nobody goes. Which reason a refusal gives is only tested, and so is that a game keeps its edition.
- A card adds its own people and nobody else, and each is what the card says to the person or the marriage that was chosen. Every old tie stays. The only new ones are with the parents, children, siblings or partner whom they join.
- Someone can go home exactly when the rules allow it, and just that person goes. The rest are each other's parents, full siblings and partners exactly as they were. That they still look the same after the pick, and that their marriages keep their order, is only tested.
- The ways worked out to play a card are exactly the legal ones. Each has its true net change in your total, and just the met goals that it would lose. The figure for several ways is the best of them.
- The goals picked for a ★ are exactly those of yours whose count the held card could still raise, given who has been chosen to go. The same goes for each way to play it.

**The score**
- Each relative scores the points above.
- Each goal counts exactly the people whom it asks for, each of them once, and pays just when there are enough. The size of its reward is only tested.
- The winners are those with the highest total.

**The game**
- A pick is accepted exactly when it's legal and the game isn't over, and one that's refused leaves the game as it was. In a turn, each player's family changes by their own pick alone.
- The page only gives up your remaining picks after you've answered yes to a question. What the question says, which presses count as a yes, and that any other move uses just one pick, are only tested.
- Packs have the right sizes, and go left, right and left.
- A rival's pick is legal, and they rate no legal pick higher. That they rate picks as the rules say is only tested.
- A game begins with you at the age that it's given and the rivals at 27, and no pick changes a player's age. A game that's replayed after a reload has you at its saved age. The shortcut that plays only the newest turn is only tested.
- A deal number gives the same first packs, later cards and goals at every age. That the rivals then make the same picks, and so pass you the same cards, is only tested.

## What's only tested
- The rivals' ratings, the labels, the goals and the hints are each compared with a separate model. Groundwork is tried with the cards of 200 decks, or by hand where it needs two. No card brings back a goal that was out of reach. Hints are followed with real cards, from every starting age and in families of up to 13.
- A game begins at every age, with parents, no points, and no shared names or goals.
- On generated families, nobody overlaps, partners stand side by side, the lines are true and whole, and everyone has one chair. The photographs' lists are compared with their placards in one game.
- Taking back and saving are tried with two tabs at once. For each edition, 40 deals are pinned, which catches most changes that would rewrite saved games. One that alters only a rare pick can get past them.
- Page tests play the example above and whole games, by mouse, emulated touch and keyboard. They measure zooming, taps and what's in sight on a few sizes of screen, and that names fit in the fonts that their browser has.
- The scripts in test/ measure words and faces in emulated high contrast and automatic dark mode, and read every figure's color in three games.

## What's checked as it runs
A card's twins are children of the same age. A saved game isn't shown unless its age is from 8 to 60 and the rules accept each of its moves.

## The code
`stet prove` checks the proofs, and `stet test --scripts` runs the tests, which need Chromium and, for the scripts in test/, Python 3. The program is in site/src, with its longer proofs in site/src/proofs.

| Part | Files |
|-|-|
| The tree and its rules | family, leaving, cards, room, kinship, labels |
| The game | deck, draft, goals, scoring, edition, record |
| Where cards could join | ages, openings |
| The rivals | rival, headway, groundwork, reach, old_rivals |
| The figures for your pick | advice, plan |
| The page's sentences | wording, hints, phrases |
| Where people go, and how they look | ordering, layout, pose, looks, lettering |
| The drawings | bust, chart, scenery, photo |
| The page | app, session, welcome, board, trees, lens, prompt, hand, standing, ending, results, roll, help, print |

Each file's tests are beside it, though making_room, tapping and dead_ends span several files. Their shared code is in helpers, game_helpers, page_helpers and tracing.

The page uses Stet's look, tabs, dialog, toasts, icons, data_table and zoomable. It leaves out tree_view, whose items have only one parent. The photograph's list isn't a data_table, since it has one order and wraps like a caption. "Take back" is a button and not a toast, which would cover the cards on every turn. To save the photograph, print.stet uses one opt-out, `URL.any_create_object_url`, on the page's own drawing.
