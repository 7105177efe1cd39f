// The pack that the player is picking from.
import ./advice { Offer, names_on, offers, signed }
import ./bust { Cameo }
import ./cards { Card }
import ./draft { Player }
import ./edition { Edition }
import ./looks { card_look }

pub view Hand(player: Player, edition: Edition, held: Card?, on.hold: Card) {
  <ul id="hand" class="hand" aria-label="Your pack" tabindex="-1">
    for at, card in player.pack key card.guest.name {
      <li style.animation-delay="{at * 50}ms">
        <CardFace
          card={card}
          options={offers(player, card, edition)}
          is_held={held == card}
          on.press={on.hold(card)}
        />
      </li>
    }
  </ul>
}

view CardFace(card: Card, options: [Offer], is_held: Bool, on.press) {
  <button
    class="plain relative role-{card.role.name}"
    class.misfit={options.is_empty()}
    aria-pressed={is_held}
    aria-label="{names_on(card)}, {card.guest.age}, somebody's {card.title()}"
    aria-description={worth(options)}
    on.click={on.press()}
  >
    <span class="role"><small>"Somebody's "</small>{card.title()}</span>
    <span class="picture">
      for guest in card.guests() key guest.name { <Cameo look={card_look(guest)}/> }
    </span>
    <span class="age">{card.guest.age}</span>
    <span class="names">{card.guests().map(guest => guest.name).join(" & ")}</span>
    <span class="worth" class.starred={options.any(it => not it.advances.is_empty())}>
      {worth(options)}
    </span>
  </button>
}

fn worth(options: [Offer]) -> Text {
  most = options.map(it => it.gain).max() else return "No place"
  star = if options.any(it => not it.advances.is_empty()) { "★ " } else { "" }
  if options.all(it => it.gain == most) {
    "{star}{signed(most)}"
  } else {
    "{star}up to {signed(most)}"
  }
}
