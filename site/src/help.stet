// The rules, as they're explained to the player.
import widgets/dialog
import ./draft { goals_each, pack_size, picks_a_round, rounds }
import ./family { generation_gap, marrying_age, most_children, peer_span, seats, widest_gap }
import ./standing { PointsKey }

pub view Help(can_make_room: Bool, on.close) {
  <dialog.Dialog class="help" aria-label="How to play" on.close={on.close()}>
    <h2 tabindex="-1" autofocus>"How to play"</h2>
    <div class="topics">
      <section>
        <h3>"The draft"</h3>
        <p>
          "Keep one card from your pack, and attach it to someone in your tree. Then the packs move "
          "on. There are {rounds} rounds, with {picks_a_round} picks from packs of {pack_size}."
        </p>
        <p>
          "The portrait has {seats} seats, and you and your parents have three. That's too few for "
          "every pick, so discard anyone who isn't worth a seat."
        </p>
      </section>
      <section>
        <h3>"Who fits where"</h3>
        <ul>
          <li>"A parent is {generation_gap} to {widest_gap} years older than each child."</li>
          <li>
            "Partners are {marrying_age} or over, and within {peer_span} years of each other."
          </li>
          <li>
            "A couple or a single parent has up to {most_children} children, within {peer_span} years of each other."
          </li>
          <li>
            "Anyone can marry, up to twice. Whoever marries a single parent becomes the other parent."
          </li>
        </ul>
      </section>
      <section>
        <h3>"Making room"</h3>
        if not can_make_room {
          <p>
            <strong>
              "Your game began before this rule, so it only applies from your next one."
            </strong>
          </p>
        }
        <p>
          "If a card lacks a seat, send someone home for it, or two if it lacks two. Choose the card, "
          "then who goes, then where it's attached. Nothing happens until that last choice."
        </p>
        <p>
          "They leave for good, with their points and their marriage, so a met goal can be lost. "
          "Every figure is the net change in your total, and a yellow ! warns of a lost goal."
        </p>
      </section>
      <section>
        <h3>"Who can't go home"</h3>
        <ul>
          <li>"You and your parents."</li>
          <li>"Anyone who is someone else's only link to you."</li>
          <li>
            "The first spouse of someone who has remarried, or the second while they have a child together."
          </li>
        </ul>
        <h3>"Ending early"</h3>
        <p>
          "With a full portrait, “Take the photo” ends the game. That gives up the picks that you "
          "have left, so it asks first."
        </p>
      </section>
      <section>
        <h3>"Points"</h3>
        <p>"Each newcomer scores by what they are to you."</p>
        <PointsKey/>
        <p>
          "Those are blood ties, so an aunt's husband is anyone else. Great-aunts, half aunts and "
          "distant cousins score in full. For a half sibling, give a parent a second marriage."
        </p>
      </section>
      <section>
        <h3>"Secret goals"</h3>
        <p>
          "Everyone has {goals_each} goals, and a ★ marks a card that advances one of yours. Pick it "
          "up to see which. A person counts once for each goal, and can count for several."
        </p>
        <p>
          "Aunts, cousins and the like mean your own, and half ones count. The little uncle and "
          "his niece can be anyone's. Your rivals chase their goals too, so watch what they take."
        </p>
      </section>
    </div>
    <button class="primary" on.click={on.close()}>"Got it"</button>
  </dialog.Dialog>
}
