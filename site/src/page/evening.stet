// The page's restaurant, the choices that have been made for it, and the clock that drives it.
import router
import widgets/dialog
import widgets/toasts
import ../building { Passage, PassageId }
import ../gold { Grains }
import ../menu { Menu }
import ../party { Livery }
import ../plans { Plan }
import ../restaurant { Restaurant, Settings }
import ../rooms { Room }
import ../ticks { Tick, ticks_per_second }
import ../world { World }

pub table Token | grains: Grains {
  thin          | 16
  usual         | 256
  rich          | 1024
}

pub table Speed | title: Str | rate: F64 {
  slow          | "¼×"       | 0.25
  usual         | "1×"       | 1.0
  fast          | "4×"       | 4.0
}

// The page opens on an evening that's already this far along, so that there's plenty to see.
const head_start = 30 * ticks_per_second

pub var world = World.after(head_start)
pub var plan = Plan.palace
pub var menu = Menu.feast
pub var token = Token.usual
pub var patience: Tick = Settings {}.patience
pub var has_walk_ins = true
pub var speed = Speed.usual
pub var is_paused = false

// The banquet that's being followed, while the others fade from the picture.
pub var followed: Livery? = none

// Whether the player has drawn or closed a passage since the floor plan was laid.
var has_own_passages = false

// The part of a tick that the last frame left over.
var spare_ticks = 0.25

// Moves the restaurant on by the time since the last frame.
pub fn pass_time(milliseconds: F64) {
  if @is_paused { return }
  settings = Settings { token: @token.grains, patience: @patience, has_walk_ins: @has_walk_ins }

  // A hidden tab gets no frames, so the gap is limited.
  @spare_ticks += min(milliseconds, 250.0) / 1000.0 * ticks_per_second * @speed.rate
  while @spare_ticks >= 1.0 {
    @world.step(settings)
    @spare_ticks -= 1.0
    if @world.restaurant.parties.all(party => party.livery != @followed) { @followed = none }
  }
}

pub fn launch(first_stop: Room?) {
  if not @world.restaurant.launch(@menu, @token.grains, first_stop) {
    toasts.show("Every table is taken. Wait for a banquet to finish.")
  }
}

pub fn open_passage(take passage: Passage) {
  @world.restaurant.open_passage(passage)
  @has_own_passages = true
}

pub fn close_passage(id: PassageId) {
  @world.restaurant.close_passage(id)
  @has_own_passages = true
}

pub live can_reopen = not @world.restaurant.house.building.closings.is_empty()

pub fn reopen_passage() { @world.restaurant.reopen_passage() }

const loss = "The passages that you've drawn and closed won't be kept."

// Empties the restaurant, and lays its passages again.
pub action start_afresh(chosen: Plan) {
  skip if running

  if @has_own_passages and not await agrees_to_loss() { return }
  (@plan, @followed, @has_own_passages) = (chosen, none, false)
  @world = World { restaurant: Restaurant(chosen, Random.below(1_000_000)) }
}

fn agrees_to_loss() -> Bool {
  await dialog.confirm(
    "Start afresh?",
    detail: loss,
    accept: "Lay new passages",
    is_destructive: true,
  )
}

task ask_before_leaving {
  run while @has_own_passages

  await router.ask_before_leaving(loss)
}

pub fn choose_menu(chosen: Menu) { @menu = chosen }
pub fn choose_token(chosen: Token) { @token = chosen }
pub fn choose_speed(chosen: Speed) { (@speed, @is_paused) = (chosen, false) }
pub fn choose_patience(ticks: Tick) { @patience = ticks }
pub fn allow_walk_ins(is_allowed: Bool) { @has_walk_ins = is_allowed }
pub fn toggle_pause() { @is_paused = not @is_paused }

pub fn toggle_following(livery: Livery) {
  @followed = if @followed == livery { none } else { livery }
}
