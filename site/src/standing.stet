// The column beside the board: the player's score, seats and goals, and how the rivals are doing.
import ./bust { Cameo }
import ./draft { Game, Player, human }
import ./family { Family, seats, you }
import ./goals { Goal, Progress }
import ./hints { hint }
import ./looks { family_looks }
import ./scoring { Kin }
import ./wording { last_pick_news }

// `starred` has the goals that the card in hand could advance.
pub view Standing(game: Game, starred: [Goal]) {
  live player = game.players[human]
  live score = @player.score()

  <aside class="standing">
    <section class="paper">
      <div class="score">
        <p id="total">
          <strong>{@score.total()}</strong>if @score.total() == 1 { " point" } else { " points" }
        </p>
        <Seats free={@player.tree.free_seats()}/>
      </div>
      <PointsKey/>
    </section>
    <section class="paper">
      <h2>"Your secret goals"</h2>
      <Goals goals={@score.goals} tree={@player.tree} gives_hints={true} starred={starred}/>
    </section>
    <section class="paper">
      <h2>"Across the table"</h2>
      for rival in game.players[1..] key rival.name() { <Rival player={rival}/> }
    </section>
  </aside>
}

view Seats(free: Int) {
  <div class="seats">
    <svg viewBox="0 0 128 36" aria-hidden="true">
      for seat in 0..seats {
        <path
          class="chair"
          class.taken={seat < seats - free}
          transform="translate({seat % 8 * 16 + 3} {seat / 8 * 18 + 1})"
          d="M1 15V3Q1 1 3 1H7Q9 1 9 3V15M-0.5 10H10.5"
        />
      }
    </svg>
    <span id="seats">"{free.with_noun("seat", "seats")} left"</span>
  </div>
}

pub view PointsKey() {
  <ul class="key" aria-label="Points for each relative">
    for kin in Kin.all {
      if kin.points > 0 { <li><b>"{kin.points} "</b>{kin.title}</li> }
    }
  </ul>
}

pub view Goals(goals: [Progress], tree: Family, gives_hints: Bool = false, starred: [Goal] = []) {
  <ul class="goals">
    for progress in goals key progress.goal {
      goal = progress.goal
      <li class.met={progress.is_met()}>
        <strong class="title">{goal.title}</strong>
        if starred.has(goal) { <Star/> }
        <span class="reward">
          if progress.is_met() { "✓ " } "+{goal.reward}"
        </span>
        <span class="wording">{goal.wording}</span>
        <span class="steps">"{progress.steps()} of {goal.need}"</span>
        <span class="meter" aria-hidden="true">
          for step in 0..goal.need { <i class.filled={step < progress.steps()}></i> }
        </span>
        if not progress.counted.is_empty() {
          <span class="counted">{progress.counted.map(id => tree.people[id].name).join(", ")}</span>
        } else if gives_hints {
          <span class="hint">{hint(goal, tree)}</span>
        }
      </li>
    }
  </ul>
}

// On a narrow screen the column is out of sight, so the board has this too.
pub view GoalStrip(goals: [Progress], starred: [Goal]) {
  <ul class="strip" aria-label="Your secret goals">
    for progress in goals key progress.goal {
      <li class.met={progress.is_met()}>
        <strong>"{progress.goal.title} "</strong>
        <span>
          if progress.is_met() { "✓ " } "{progress.steps()} of {progress.goal.need}"
        </span>
        if starred.has(progress.goal) { <Star/> }
      </li>
    }
  </ul>
}

view Star() {
  <b class="star" role="img" aria-label="This card could advance it">"★"</b>
}

// A rival's goals are secret, so their points here are only those for their relatives.
view Rival(player: Player) {
  live points = player.score().kin_points().with_noun("point", "points")

  <div class="rival">
    <Cameo look={family_looks(player.tree)[you]}/>
    <p class="tally">
      <strong>"{player.name()} "</strong>
      "{@points} showing, {player.tree.free_seats().with_noun("seat", "seats")} left"
    </p>
    <p class="news">{last_pick_news(player) else "Looking through a pack."}</p>
  </div>
}
