import ./deck { Dealer }
import ./helpers { sprawl }

test "if nobody goes, an offer stars just the unmet goals that gain someone, and costs no points" (
  seed: u32,
  size: u8,
) {
  var dealer = Dealer(seed, "")
  player = Player { tree: sprawl(seed, size: 3 + size % 13), goals: Goal.all.map(goal => goal) }
  before = player.score().goals
  for card in dealer.deck()[..3] {
    for it in offers(player, card, :third) {
      after = score(attach(player.tree, card, it.spot), player.goals).goals
      expect it.gain >= card.guests().size
      expect it.advances == after.filter(now => {
        was = before[Int(now.goal)]
        not was.is_met() and now.counted != was.counted
      })
    }
  }
}
