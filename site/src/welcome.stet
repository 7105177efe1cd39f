// The first screen, where the player chooses a name, an age and a face.
import icons { Icon }
import unicode
import ./bust { Cameo }
import ./cards { Move }
import ./draft { Game, PlayerAge, oldest_player, usual_age, youngest_player }
import ./edition
import ./family { Family, Person, Sex, you }
import ./looks { family_looks }
import ./photo { Photo }
import ./record { Deal, Record, longest_name }

// Who the player is, apart from their name and age.
data Face { sex: Sex, style: u32 }

const face_count = 6

// A rival's finished family, to show what the game leads to. A new edition doesn't change it.
const sample: Family = sample_family(12)

fn sample_family(deal: Int) -> Family {
  var game = Game(deal, Person { name: "", sex: :female, age: usual_age }, edition: :third)
  while not game.is_over() {
    game.play(Move { card: 0 }) catch _ { panic("a discard is legal") }
  }

  game.players[1].tree
}

// One face has each shade of skin, since that's chosen by a style's remainder when divided by 6.
fn random_faces() -> List<Face> {
  offset = Random.below(2)
  var faces = List<Face>()
  for at in 0..face_count {
    faces.push(Face {
      sex: Sex.all[(at + offset) % 2],
      style: u32(6 * Random.below(1_000_000) + at),
    })
  }

  faces
}

// Someone who has played before starts with the face that they had.
fn first_faces(last: Record?) -> List<Face> {
  var faces = random_faces()
  if last is some(record) { faces[0] = Face { sex: record.sex, style: record.style } }
  faces
}

pub view Welcome(last: Record?, on.begin: Record) {
  var name: Text = last?.name else ""
  var age_text: Text = last.map(it => "{it.age}") else ""
  var faces = first_faces(last)
  var chosen = 0
  var deal_text = ""

  live typed_age = parse_age(@age_text)
  live shown_age: PlayerAge = @typed_age else usual_age
  live typed_deal = parse_deal(@deal_text)
  live is_bad_deal = not @deal_text.is_blank() and @typed_deal is none

  fn begin() {
    age = @typed_age else return
    if @is_bad_deal { return }
    face = @faces[@chosen]
    on.begin(Record {
      deal: @typed_deal else (1 + Random.below(999_999)),
      name: if @name.is_blank() { "Robin" } else { @name.trim() },
      sex: face.sex,
      style: face.style,
      edition: edition.latest,
      age,
    })
  }

  <main class="welcome">
    <div class="sample"><Photo tree={sample} own_label="you" shot={0}/></div>
    <form class="paper" on.submit={begin()}>
      <h2>"Sixteen seats. Whom will you invite?"</h2>
      <p>
        "Draft cards like "<em>"somebody's daughter"</em>" or "<em>"somebody's second husband"</em>
        ", and decide who the somebody is. Score for the cousins, aunts and half siblings that "
        "result, and outdo two rivals before the shutter clicks."
      </p>
      <div class="faces" role="group" aria-label="Your face">
        for at, face in @faces key at {
          <button
            type="button"
            class="plain face"
            aria-label="Face {at + 1}, {in_words(face.sex, @shown_age)}"
            aria-pressed={at == @chosen}
            on.click={@chosen = at}
          >
            <Cameo look={look_of(face, @shown_age)}/>
          </button>
        }
        <button
          type="button"
          class="ghost icon"
          aria-label="Other faces"
          title="Other faces"
          on.click={@faces = random_faces()}
        >
          <Icon name={icons.shuffle}/>
        </button>
      </div>
      <div class="fields">
        <label>
          "Your name"
          <input
            maxlength={longest_name}
            placeholder="Robin"
            autocomplete="given-name"
            value={edit @name}
          />
        </label>
        <label>
          "Your age"
          <input
            inputmode="numeric"
            placeholder="{usual_age}"
            aria-invalid={@typed_age is none}
            value={edit @age_text}
          />
        </label>
        <label>
          "Deal number"
          <input
            inputmode="numeric"
            placeholder="Any"
            aria-invalid={@is_bad_deal}
            value={edit @deal_text}
          />
        </label>
      </div>
      <div class="notes">
        <small class.danger={@typed_age is none} role="status">
          if @typed_age is none {
            "An age is a whole number from {youngest_player} to {oldest_player}. "
            "Leave it blank for {usual_age}, which the deck suits best."
          } else {
            "The deck suits age {usual_age} best."
          }
        </small>
        <small class.danger={@is_bad_deal} role="status">
          if @is_bad_deal {
            "A deal is a number from 1 to 999999. Leave it blank for any deal."
          } else {
            "The same deal number always deals the same cards."
          }
        </small>
      </div>
      <button class="primary">"Deal the cards"</button>
    </form>
  </main>
}

fn parse_deal(text: Str) -> Deal? { Deal.of(try text.trim().to_int()) }

fn parse_age(text: Str) -> PlayerAge? {
  number = unicode.trim(text)
  if number.is_empty() { usual_age } else { PlayerAge.of(try number.to_int()) }
}

fn look_of(face: Face, age: PlayerAge) -> looks.Look {
  family_looks(Family(Person { name: "", sex: face.sex, age, style: face.style }))[you]
}

table in_words(sex: Sex, age: PlayerAge) -> Str {
  :female | 8..=17 => "a girl"
  :female | _      => "a woman"
  :male   | 8..=17 => "a boy"
  :male   | _      => "a man"
}
