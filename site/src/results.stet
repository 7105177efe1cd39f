// The end of the game: each family's photograph, and how the points were made.
import fields
import icons { Icon }
import extra/data_table
import extra/zoomable { Zoomable }
import widgets/tabs
import widgets/toasts
import ./chart { Chart }
import ./draft { Game, Player, human }
import ./family { Person }
import ./photo { Photo }
import ./print { save_photo }
import ./roll { Roll }
import ./scoring { Kin }
import ./standing { Goals }
import ./wording { family_title, own_label }

pub view Results(game: Game, on.again) {
  var shown: Int = human
  var retakes = 0
  var shows_tree = false

  live player = game.players[@shown]

  fn save() {
    if not await save_photo("{@player.name()} and family.png") {
      toasts.show("This browser couldn't save the picture.", kind: :error)
    }
  }

  <main class="results">
    <section class="verdict paper">
      <h2 id="verdict" tabindex="-1" autofocus>{verdict(game)}</h2>
      <Scoreboard game={game}/>
      <button class="primary" on.click={on.again()}>"Play again"</button>
    </section>
    <div class="gallery paper">
      <tabs.Tabs
        id="families"
        aria-label="Families"
        items={[0, 1, 2]}
        selected={@shown}
        on.select={@shown = value}
      >
        view label(at) { {family_title(game, at)} }
      </tabs.Tabs>
      <tabs.Panel id="families" class="print">
        <Zoomable key={(@shown, @shows_tree)} label="The family" fills={true} most={4.0}>
          if @shows_tree {
            <Chart
              tree={@player.tree}
              title={family_title(game, @shown)}
              own_label={own_label(@shown)}
            />
          } else {
            <Photo
              key={@retakes}
              tree={@player.tree}
              own_label={own_label(@shown)}
              shot={@shown + @retakes}
            />
          }
        </Zoomable>
      </tabs.Panel>
      if not @shows_tree {
        <Roll tree={@player.tree} own_label={own_label(@shown)}/>
      }
      <div class="tools">
        <div class="segmented" role="group" aria-label="Show">
          <button aria-pressed={not @shows_tree} on.click={@shows_tree = false}>
            "Photograph"
          </button>
          <button aria-pressed={@shows_tree} on.click={@shows_tree = true}>"Tree"</button>
        </div>
        if not @shows_tree {
          <button class="ghost" on.click={@retakes += 1}>
            <Icon name={icons.camera}/>"Take another"
          </button>
          <button class="ghost" on.click={await save()}><Icon name={icons.download}/>"Save"</button>
        }
      </div>
    </div>
    <section class="breakdown paper">
      <h3>{family_title(game, @shown)}</h3>
      <Relatives player={@player}/>
      <Goals goals={@player.score().goals} tree={@player.tree}/>
      if not @player.sent_home.is_empty() { <SentHome people={@player.sent_home}/> }
    </section>
    <toasts.ToastList/>
  </main>
}

fn verdict(game: Game) -> Text {
  winners = game.winners()
  names = winners.map(at => name_of(game, at)).join(" and ")
  points = game.players[winners[0]].score().total().with_noun("point", "points")
  match winners {
    [only] => "{names} {if only == human { "win" } else { "wins" }} with {points}!"
    [_, _] => "{names} tie with {points}!"
    else => "Everyone ties with {points}!"
  }
}

fn name_of(game: Game, at: Int) -> Text {
  if at == human { "You" } else { game.players[at].name() }
}

pub data Placing { seat: Int, name: Text, relatives: Int, goals: Int, total: Int }
pub Placing is fields.Fields

fn placings(game: Game) -> List<Placing> {
  List
    .filled_by(game.players.size, seat => {
      score = game.players[seat].score()
      Placing {
        seat,
        name: name_of(game, seat),
        relatives: score.kin_points(),
        goals: score.goal_points(),
        total: score.total(),
      }
    })
    .sorted_by(placing => -placing.total)
}

view Scoreboard(game: Game) {
  live columns = [
    data_table.column("name", "Player", sortable: false),
    data_table.column("relatives", "Kin", sortable: false, numeric: true),
    data_table.column("goals", "Goals", sortable: false, numeric: true),
    data_table.column("total", "Total", sortable: false, numeric: true),
  ]
  live table = data_table.table(placings(game), placing => "{placing.seat}", @columns)

  <data_table.Table table={@table} label="Final scores" cards={false}/>
}

view Relatives(player: Player) {
  live all = player.score().kin

  <ul class="relatives">
    for kin in Kin.all {
      count = @all.count(it => it == kin)
      if count * kin.points > 0 {
        <li><span>"{kin.title} × {count} "</span><b>"+{count * kin.points}"</b></li>
      }
    }
  </ul>
}

view SentHome(people: [Person]) {
  <div class="sent-home">
    <h4>"Sent home to make room"</h4>
    <ul>
      for person in people key person.name { <li>{person.caption()}</li> }
    </ul>
  </div>
}
