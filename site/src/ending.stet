// "Take the photo" ends the game early, once the player has agreed to give up their picks.
import widgets/dialog
import ./session

// The question keeps to the half of the window that wasn't pressed, out of a second tap's way.
var asks_above = true

action ask(picks_left: Int) {
  skip if running

  is_agreed = await dialog.confirm(
    "Take the photo now?",
    detail: "You'd give up {picks_left.with_noun("pick", "picks")}, and the game would end.",
    accept: "End the game",
    decline: "Keep playing",
    is_destructive: true,
  )

  if is_agreed { session.sit_out() }
}

// The question is about the game as it stood, so it's withdrawn if another tab plays.
task withdraw {
  restart on session.record

  ask.stop()
}

pub view TakePhoto(picks_left: Int) {
  <button
    class="small primary"
    on.click={
      @asks_above = event.client_y > F64(Window.size().1) / 2.0
      ask(picks_left)
    }
  >
    "Take the photo"
  </button>
}

pub view EndingQuestion() {
  <div class="ending" class.above={@asks_above}><dialog.ConfirmDialog/></div>
}
