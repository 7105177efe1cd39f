// Draws a person from the waist up, with the middle of their head at 0, 0. The colors are in
// attributes and not in a style sheet, so that a saved photograph keeps them.
import ./looks { Look, Outfit }

pub type Mood = smiling | grinning | blinking | sulking

const ink = "#33221c"
const linen = "#fbf6ea"

pub view Bust(look: Look, mood: Mood = :smiling) {
  // Children have narrower shoulders.
  live build = min(1.0, 0.7 + F64(look.age) / 55.0)

  <g>
    <path d={look.hairdo.behind} fill={look.hair}/>
    <g transform="scale({@build} 1)">
      <path
        d="M-56 128V84Q-56 52 -16 45H16Q56 52 56 84V128Q56 146 39 146V160H-39V146Q-56 146 -56 128Z"
        fill={look.cloth}
      />
      <path d="M-39 92V146M39 92V146" stroke="black" stroke-opacity="0.16" stroke-width="2"/>
      <path d="M-12 24V46Q0 62 12 46V24Z" fill={look.skin}/>
      <path d="M-12 24V37Q0 46 12 37V24Z" fill="#5a2410" opacity="0.2"/>
      <Trim outfit={look.outfit}/>
    </g>
    <Head look={look} mood={mood}/>
  </g>
}

view Trim(outfit: Outfit) {
  match outfit {
    :crew_neck => <path d="M-14 45Q0 65 14 45" fill="none" stroke={linen} stroke-width="4"/>
    :stripes => <path
      d="M-48 66H48M-56 82H56M-56 98H56M-56 114H56M-56 130H56"
      stroke={linen}
      stroke-width="5"
      opacity="0.7"
    />
    :collar => <path d="M0 55Q-20 72 -22 46L-12 43ZM0 55Q20 72 22 46L12 43Z" fill={linen}/>
    :pearls => <path
      d="M-16 47Q0 78 16 47"
      fill="none"
      stroke={linen}
      stroke-width="5"
      stroke-linecap="round"
      stroke-dasharray="0 5.4"
    />
    :cardigan => {
      <path d="M-18 45H-12Q0 62 12 45H18L8 90V160H-8V90Z" fill={linen}/>
      <path
        d="M-18 45L-8 90V160M18 45L8 90V160"
        fill="none"
        stroke="black"
        stroke-opacity="0.2"
        stroke-width="3"
      />
    }
    :necktie => {
      <path d="M-18 45L-12 42L0 52L12 42L18 45L0 104Z" fill={linen}/>
      <path d="M0 52L5 57L2 62L6 86L0 104L-6 86L-2 62L-5 57Z" fill="#4a2530"/>
    }
    :bow_tie => {
      <path d="M-18 45L-12 42L0 52L12 42L18 45L0 92Z" fill={linen}/>
      <path d="M0 54L13 48V64L0 58L-13 64V48Z" fill="#4a2530"/>
    }
  }
}

view Head(look: Look, mood: Mood) {
  <ellipse cx="-30" cy="4" rx="5.5" ry="7" fill={look.skin}/>
  <ellipse cx="30" cy="4" rx="5.5" ry="7" fill={look.skin}/>
  <ellipse rx={if look.age < 8 { 31.5 } else { 30.0 }} ry="35" fill={look.skin}/>
  <circle cx="-18" cy="13" r="6" fill="#e2574c" opacity="0.2"/>
  <circle cx="18" cy="13" r="6" fill="#e2574c" opacity="0.2"/>
  if look.whiskers == :beard {
    <path d="M-30 2C-32 52 32 52 30 2Q27 17 16 15Q0 8 -16 15Q-27 17 -30 2Z" fill={look.hair}/>
    <ellipse cy="22" rx="11.5" ry="6.5" fill={look.skin}/>
  }
  <Features look={look} mood={mood}/>
  if look.whiskers == :mustache {
    <path d="M0 13Q-11 9 -16 20Q-6 21 0 17Q6 21 16 20Q11 9 0 13Z" fill={look.hair}/>
  }
  <path d={look.hairdo.in_front} fill={look.hair}/>
  if look.has_glasses {
    <g fill="white" fill-opacity="0.2" stroke={ink} stroke-width="1.8">
      <circle cx="-12.5" cy="1" r="9"/>
      <circle cx="12.5" cy="1" r="9"/>
      <path d="M-3.5 0Q0 -2.5 3.5 0M-21.5 0L-30 -2M21.5 0L30 -2" fill="none"/>
    </g>
  }
}

view Features(look: Look, mood: Mood) {
  <g fill="none" stroke={ink} stroke-width="2" stroke-linecap="round" stroke-linejoin="round">
    if mood == :blinking {
      <path d="M-16 1Q-12 5 -8 1M8 1Q12 5 16 1"/>
    } else {
      <path d="M-12 0.5V1.5M12 0.5V1.5" stroke-width="5.6"/>
      <path d="M-11 -0.5h0.01M13 -0.5h0.01" stroke="white" stroke-width="1.7"/>
    }
    match mood {
      :grinning => <path
        d="M-8.5 19Q0 21 8.5 19Q6 27 0 27Q-6 27 -8.5 19Z"
        fill="white"
        stroke-width="1.5"
      />
      :sulking => <path d="M-6 23Q0 21 6 23"/>
      else => <path d="M-8 20Q0 27 8 20"/>
    }
    <path
      d={
        if mood == :sulking {
          "M-17 -8L-8 -6M8 -6L17 -8"
        } else {
          "M-17 -8Q-12 -11 -8 -9M8 -9Q12 -11 17 -8"
        }
      }
      stroke-opacity="0.6"
    />
    <path d="M-3 11Q0 13.5 3 11" stroke-opacity="0.4"/>
    if look.age >= 60 {
      <path
        d="M-10 -18Q0 -20 10 -18M-16 8Q-12 10 -8 8M8 8Q12 10 16 8M-12 14Q-15 18 -14 22M12 14Q15 18 14 22"
        stroke-opacity="0.2"
        stroke-width="1.3"
      />
    }
  </g>
}

// A head and shoulders in an image of their own, for use in HTML.
pub view Cameo(look: Look) {
  <svg class="cameo" viewBox="-66 -60 132 132" aria-hidden="true"><Bust look={look}/></svg>
}
