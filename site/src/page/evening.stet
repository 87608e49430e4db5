// The page's restaurant, the choices that have been made for it, and the clock that drives it.
import router
import widgets/dialog
import widgets/toasts
import ../building { Passage, PassageId }
import ../gold { Grains }
import ../menu { Menu }
import ../party { Livery, Party }
import ../plans { Plan }
import ../remark
import ../restaurant { Restaurant, Settings }
import ../rooms { Room }
import ../ticks { Tick, ticks_per_second }
import ../timeline { Timeline }
import ../world { Deed, World }

pub table Token | grains: Grains {
  thin          | 16
  usual         | 256
  rich          | 1024
}

pub table Speed | title: Str | rate: F64 {
  slow          | "¼×"       | 0.25
  usual         | "1×"       | 1.0
  fast          | "4×"       | 4.0
}

// The page opens on an evening that's already this far along, so that there's plenty to see.
const head_start = 30 * ticks_per_second

pub var timeline = Timeline.after(head_start)
pub var plan = Plan.palace
pub var menu = Menu.feast
pub var speed = Speed.usual
pub var is_paused = false
pub var stops_at_blunders = false

pub live settings = @timeline.world.settings

pub live token =
  Token.all.first_where(it => it.grains == @settings.token) else panic("it was chosen from these")

// A table has one party after another, and this tells them apart.
data Seating { livery: Livery, at: Tick }

fn seating_of(party: Party) -> Seating { Seating { livery: party.livery, at: party.seated_at } }

// The banquet that's being followed, while the others fade from the picture.
var followed_seating: Seating? = none
pub live followed = @followed_seating?.livery

// Whether the player has drawn or closed a passage since the floor plan was laid.
var has_own_passages = false

// The part of a tick that the last frame left over.
var spare_ticks = 0.25

// Moves the restaurant on by the time since the last frame.
pub fn pass_time(milliseconds: F64) {
  if @is_paused or @is_deed_waiting { return }

  // A hidden tab gets no frames, so the gap is limited.
  @spare_ticks += min(milliseconds, 250.0) / 1000.0 * ticks_per_second * @speed.rate
  while @spare_ticks >= 1.0 {
    @timeline.play()
    @spare_ticks -= 1.0
    lose_absent_party()
    if @stops_at_blunders and remark.first_just_wronged(@timeline.world.restaurant) is some(party) {
      (@is_paused, @followed_seating) = (true, seating_of(party))

      // The rest of this frame's ticks aren't owed when play goes on.
      @spare_ticks -= @spare_ticks.floor()
    }
  }
}

fn lose_absent_party() {
  if @timeline.world.restaurant.parties.all(party => seating_of(party) != @followed_seating) {
    @followed_seating = none
  }
}

// Pauses at a moment of the timeline, or at the tick that comes next after it.
pub fn go_to(tick: Tick) {
  if @is_deed_waiting { return }
  pause()
  if tick == @timeline.now + 1 { @timeline.play() } else { @timeline.go_to(tick) }
  lose_absent_party()
}

// Does these at the moment in view, and so forgets all that came after it.
action act(deeds: List<Deed>) {
  skip if running

  if not deeds.any(deed => @timeline.world.allows(deed)) { return }
  if @timeline.has_later_drawing() and not await agrees_to_forget() { return }
  for deed in deeds {
    @timeline.act(deed)
    if deed is :draw(_) | :close(_) { @has_own_passages = true }
  }
}

// While a deed waits for the player's answer, its moment stays in view, and question.stet sees to
// the pointer. Starting afresh isn't a deed, so the clock goes on under its question.
pub live is_deed_waiting = act.running

fn agrees_to_forget() -> Bool {
  await dialog.confirm(
    "Go on differently from here?",
    detail: "Everything after this moment will be forgotten, including any passage that you drew later.",
    accept: "Forget what came after",
    is_destructive: true,
  )
}

pub fn launch(first_stop: Room?) {
  deed = Deed.launch(@menu, first_stop)
  if @timeline.world.allows(deed) {
    act([deed])
  } else {
    toasts.show("Every table is taken. Wait for a banquet to finish.")
  }
}

pub fn order_dessert(party: Party) {
  (deed, title) = (Deed.dessert(party.livery), party.livery.title)
  if @timeline.world.allows(deed) {
    act([deed])
  } else if party.banquet.ledger.is_declared {
    toasts.show("{title} is finished, so it's too late for dessert.")
  } else {
    toasts.show("{title} needs two grains at home to pay for a dessert.")
  }
}

pub fn draw_passages(passages: [Passage]) { act(passages.map(passage => Deed.draw(passage))) }
pub fn close_passage(id: PassageId) { act([:close(id)]) }

pub live can_reopen = @timeline.world.allows(:reopen)

pub fn reopen_passage() { act([:reopen]) }

const loss = "The passages that you've drawn and closed won't be kept."

// Empties the restaurant, and lays its passages again.
pub action start_afresh(chosen: Plan) {
  skip if running

  if @has_own_passages and not await agrees_to_loss() { return }
  (@plan, @followed_seating, @has_own_passages) = (chosen, none, false)
  restaurant = Restaurant(chosen, Random.below(1_000_000))
  @timeline = Timeline(World { restaurant, settings: @settings })
}

fn agrees_to_loss() -> Bool {
  await dialog.confirm(
    "Start afresh?",
    detail: loss,
    accept: "Lay new passages",
    is_destructive: true,
  )
}

task ask_before_leaving {
  run while @has_own_passages

  await router.ask_before_leaving(loss)
}

pub fn choose_menu(chosen: Menu) { @menu = chosen }

pub fn choose_token(chosen: Token) {
  act([:adjust(Settings { ..@settings, token: chosen.grains })])
}

pub fn choose_speed(chosen: Speed) { (@speed, @is_paused) = (chosen, false) }
pub fn choose_patience(patience: Tick) { act([:adjust(Settings { ..@settings, patience })]) }
pub fn allow_walk_ins(has_walk_ins: Bool) { act([:adjust(Settings { ..@settings, has_walk_ins })]) }
pub fn stop_at_blunders(is_on: Bool) { @stops_at_blunders = is_on }
pub fn pause() { @is_paused = true }
pub fn toggle_pause() { @is_paused = not @is_paused }

pub fn toggle_following(party: Party) {
  @followed_seating = if @followed == party.livery { none } else { seating_of(party) }
}
