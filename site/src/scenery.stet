// The photographer's studio, as SVG shapes. The middle of its width is at 0.

pub const width = 1100
pub const height = 770

// The height of each row's faces, from the back row to the front.
pub fn row_y(row: Int) -> Int { 146 + 172 * row }

// How far below a face its chair's feet are.
const chair_depth = 246

pub table Backdrop | lit: Literal | shaded: Literal | curtain: Literal {
  blue             | "#b5cfd8"    | "#4f7488"       | "#8c2f2b"
  amber            | "#f0d7a4"    | "#ad7d47"       | "#28564b"
  sage             | "#cbd9b6"    | "#66845f"       | "#6a3557"
  rose             | "#efcdc2"    | "#a86f70"       | "#2d3f6b"
}

const flags: List<Literal> = ["#d9b13f", "#fbf6ea", "#b8433a", "#2f7d72", "#d17a92"]

pub view Studio(backdrop: Backdrop) {
  <radialGradient id="wall" cy="0.3" r="0.6">
    <stop offset="0" stop-color={backdrop.lit}/>
    <stop offset="1" stop-color={backdrop.shaded}/>
  </radialGradient>
  <rect x={-width / 2} width={width} height={height} fill="url(#wall)"/>
  <Bunting/>
  <rect x={-width / 2} y="672" width={width} height={height - 672} fill="#8a6242"/>
  for side in [-1, 1] {
    <g transform="scale({side} 1)"><Curtain color={backdrop.curtain}/></g>
  }
  <Riser top={row_y(0) + chair_depth} half_width={420}/>
  <Riser top={row_y(1) + chair_depth} half_width={496}/>
  <path d="M-470 702H470L510 756H-510Z" fill={backdrop.curtain}/>
  <path
    d="M-460 709H460L490 749H-490Z"
    fill="none"
    stroke="#e0b658"
    stroke-width="2"
    stroke-dasharray="10 5"
  />
  for side in [-1, 1] {
    <g transform="translate({side * 462} 728)"><Fern/></g>
  }
}

view Fern() {
  for at in -3..=3 {
    <path
      d="M0 0Q-20 -56 0 {at.abs() * 9 - 112}Q20 -56 0 0Z"
      fill={if at % 2 == 0 { "#3f7a4a" } else { "#2c5e3c" }}
      transform="translate(0 -44) rotate({at * 19})"
    />
  }
  <path d="M-31 -56H31V-44H27L20 0H-20L-27 -44H-31Z" fill="#c9703f"/>
}

view Bunting() {
  <path d="M-500 8Q0 78 500 8" fill="none" stroke="#fbf6ea" stroke-width="2"/>
  for at in -8..=8 {
    x = F64(at) * 52.0
    <path
      d="M-17 0H17L0 34Z"
      fill={flags[(at + 8) % flags.size]}
      transform="translate({x} {43.0 - 35.0 * x * x / 250_000.0}) rotate({-x / 62.0})"
    />
  }
}

view Curtain(color: Literal) {
  <path d="M550 0H410Q420 250 516 380Q486 540 492 690H550Z" fill={color}/>
  <path
    d="M446 0Q452 240 524 376M482 0Q486 220 532 374M520 0Q518 220 540 372M528 392Q508 540 512 690M540 392Q532 540 534 690"
    fill="none"
    stroke="black"
    stroke-opacity="0.2"
    stroke-width="7"
  />
  <path
    d="M514 382Q532 390 545 378"
    fill="none"
    stroke="#e0b658"
    stroke-width="9"
    stroke-linecap="round"
  />
}

view Riser(top: Int, half_width: Int) {
  <rect x={-half_width} y={top} width={2 * half_width} height={686 - top} fill="#c4a47a"/>
  <rect
    x={-half_width - 6}
    y={top - 14}
    width={2 * half_width + 12}
    height="24"
    rx="3"
    fill="#e0c79d"
  />
}

// It's drawn for someone whose face is at 0, 0.
pub view Chair() {
  <path
    d="M-46 {chair_depth}V70Q-46 36 0 36Q46 36 46 70V{chair_depth}M-46 210H46"
    fill="none"
    stroke="#6a4428"
    stroke-width="7"
    stroke-linecap="round"
  />
  <path d="M-34 128V74Q-34 48 0 48Q34 48 34 74V128Z" fill="#8c3a34"/>
  <rect x="-56" y="152" width="112" height="20" rx="9" fill="#8c3a34"/>
}
