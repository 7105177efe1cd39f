// The pack that the player is picking from.
import ./advice { offers }
import ./bust { Cameo }
import ./cards { Card }
import ./draft { Player }
import ./edition { Edition }
import ./looks { card_look }
import ./plan { Prospect, prospect }
import ./wording { names_on }

pub view Hand(player: Player, edition: Edition, held: Card?, on.hold: Card) {
  <ul id="hand" class="hand" aria-label="Your pack" tabindex="-1">
    for at, card in player.pack key card.guest.name {
      <li style.animation-delay="{at * 50}ms">
        <CardFace
          card={card}
          worth={prospect(offers(player, card, edition))}
          is_held={held == card}
          on.press={on.hold(card)}
        />
      </li>
    }
  </ul>
}

view CardFace(card: Card, worth: Prospect?, is_held: Bool, on.press) {
  live figure: Text = worth.map(wording.figure) else "No place"

  <button
    class="plain relative role-{card.role.name}"
    class.misfit={worth is none}
    aria-pressed={is_held}
    aria-label="{names_on(card)}, {card.guest.age}, somebody's {card.title()}"
    aria-description={@figure}
    on.click={on.press()}
  >
    <span class="role"><small>"Somebody's "</small>{card.title()}</span>
    <span class="picture">
      for guest in card.guests() key guest.name { <Cameo look={card_look(guest)}/> }
    </span>
    <span class="age">{card.guest.age}</span>
    <span class="names">{card.guests().map(guest => guest.name).join(" & ")}</span>
    <span
      class="worth"
      class.ahead={worth?.is_gain() else false}
      class.starred={worth?.is_starred else false}
    >
      {@figure}
    </span>
  </button>
}
