# Room in the Family Photo
A card draft for you and two computer rivals. Keep a card such as *somebody's daughter* or *somebody's second husband*, decide who the somebody is, and score for the cousins, aunts and half siblings that result. At the end each family poses for a photograph, which you can save as a picture.

    stet run --watch    # serves it at http://127.0.0.1:8080
    stet test
    stet prove

Choose a card, and then someone in your tree who has a green ring. Choosing anyone else tells you why the card doesn't fit there. A ★ marks whatever advances one of your secret goals. It can be played by mouse, touch or keyboard, and the game is kept across a reload.

It's written in Stet, whose pages are experimental. This one has only been tried in Chromium.

## The rules
- There are three rounds, each of five picks from packs of six. Packs go left, right and left, and a pack's last card is thrown away. You can discard the card that you pick, and take back your latest pick until the game ends.
- A portrait has 16 seats, and starts with you and your parents.
- A parent is 18 to 50 years older than each child. Partners are 21 or over, and within 20 years of each other. A couple or a single parent has up to four children, within 20 years of each other.
- Anyone can marry anyone, up to twice. Whoever marries a single parent becomes the children's other parent. A mother card can't go to someone who has a mother, and likewise a father card.
- A half sibling scores 4, a cousin 3, an aunt, uncle, niece or nephew 2, and any other newcomer 1. Only blood ties count for the higher scores, and half, great and removed ones count in full.
- Each player has three of the sixteen secret goals. A goal pays once, counts each person once, and counts half relatives unless it says "full". Full siblings of the same age are twins.
- A rival makes the pick that takes them furthest toward their own goals, and goes by points only in a tie. Each person toward a goal is worth their share of its reward, beginning a goal is worth half a share more, and meeting it is worth the reward again. While there's a later pick for every empty seat, keeping a seat counts as one point in a tie.
- Groundwork begins a goal too, so it counts as progress. It's a relative through whom one more card could count, such as an aunt for a goal of cousins, and for cousins once removed, also an aunt or uncle who needs two. A deck has to be able to hold such cards, and a seat and a pick have to be left for each. Only six goals have groundwork: Cousin Club, Little Uncle, Better Halves, The Fun One, Who Is That? and Living History.
- A saved game keeps the rivals that it began with. Those of the first edition also counted groundwork that no card could build on.
- The highest total wins, and a tie is shared. In a rival's photograph, the labels give everyone's relationship to that rival.

## What's proved
These hold for every family and every card.
- Nobody is their own ancestor, every parent is 18 to 50 years older than their children, and no family has more than 16 people.
- A household takes in a child or a parent exactly when the limits on ages, seats and numbers allow it. A card's own conditions, such as that a second husband needs a first marriage, are only tested, and so is which marriage a child goes to.
- A card that's played adds its own people and nobody else, and each is what the card says to someone who was already pictured.
- A goal counts exactly the people in the tree who qualify, each of them once, and pays just when there are enough. Who qualifies for each goal is only tested.
- Of the moves that a rival weighs, they take one that rates highest for their goals. Listing and rating those moves are only tested.
- A move that's refused leaves the game as it was.

## What's only tested
- Blood ties are compared, on generated families, with a separate search for shared ancestors. The words for them, and the points, are checked on families worked out by hand.
- On generated families, nobody overlaps in the tree, partners stand side by side, and everyone has one chair in the photograph. Lines in a tangled tree can still cross.
- The passing of packs, the winner, the saved game, and what the page shows. The page tests play a whole game, and read back its cards, tree, scores and photographs.

## The code
It's all in site/src.

| Part | Files |
|-|-|
| The tree and its rules | family, cards, kinship, labels |
| The game | deck, draft, goals, scoring, rival, groundwork, edition, advice, record |
| Where people go, and how they look | ordering, layout, pose, looks, lettering |
| The drawings | bust, chart, scenery, photo |
| The page | app, session, welcome, board, hand, standing, results, help, print |

The page uses Stet's look, tabs, dialog, toasts, icons, data_table and zoomable. It leaves out tree_view, which draws an outline in which each item has one parent, and a family needs two. "Take back" is a button and not a toast, which would cover the cards on every turn. To save the photograph, print.stet uses one opt-out, `URL.any_create_object_url`, on the page's own drawing.
