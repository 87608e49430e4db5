// What the page says, and the words that several tests look for.
import test_tabs { BrowserTab, css, role }
import ../rooms { Room }

// The question before a deed that would forget a drawing, and the button that agrees to it.
pub const question = "Go on differently from here?"
pub const accept = "Forget what came after"

// The name of the slider in the panel.
pub const patience = "The rival's patience"

pub fn clock(tab: BrowserTab) -> Int {
  tab.attribute(css(".stage"), "data-tick")?.to_int() else panic("the stage has a clock")
}

pub fn clock_says(tab: BrowserTab) -> Text { tab.texts(role(:timer))[0] }

pub fn is_showing_the_past(tab: BrowserTab) -> Bool { tab.is_visible("Showing the past") }

// The first and last ticks of the timeline.
pub fn ends(tab: BrowserTab) -> List<Int> {
  ["min", "max"].map(end => tab.attribute("Timeline", end)?.to_int() else panic("it's a slider"))
}

// The three controls that belong to a moment.
pub fn controls(tab: BrowserTab) -> (Text, Text, Bool) {
  (tab.value(patience), tab.value("Token"), tab.is_checked("Walk-ins"))
}

pub fn scores(tab: BrowserTab) -> List<Text> {
  tab.texts(css(".scores dd")).filter(it => it != "never too soon")
}

pub fn banquets(tab: BrowserTab) -> List<Text> { tab.texts(css(".banquet h2")) }

// What a banquet's card says of its gold at home, and of its jobs.
pub fn card(tab: BrowserTab, livery: Str) -> List<Text> {
  tab.texts(css(".{livery} :is(.count, .progress)"))
}

pub fn hearsay(tab: BrowserTab, livery: Str) -> Text { tab.texts(css(".{livery} .hearsay"))[0] }

pub fn followed(tab: BrowserTab) -> List<Text> { tab.texts(css(".banquet [aria-pressed=true]")) }

// How far across the page a room's name is centered.
pub fn name_x(tab: BrowserTab, room: Room) -> F64 {
  name = tab.bounding_box(css(".room-name", text: room.title))
  name.x + name.width / 2.0
}

// The grains and the errands of each count, which reads as "8" or as "12 in 3".
pub fn read_counts(tab: BrowserTab) -> List<(Int, Int)> {
  tab.texts(css(".share")).map(words => {
    (grains, errands) = words.cut_text(" in ")
    (number_in(grains), number_in(errands else "1"))
  })
}

fn number_in(words: Str) -> Int { words.replace(",", "").to_int() else panic("it's a number") }

// All that a slip of the hand could change.
pub data State {
  tick: Int,
  ends: List<Int>,
  is_paused: Bool,
  panel: List<Text>,
  choices: List<Text>,
  dialogs: Int,
}

pub fn state(tab: BrowserTab) -> State {
  fields = ["Timeline", "Menu", "Token", "Floor plan", patience]
  State {
    tick: clock(tab),
    ends: ends(tab),
    is_paused: tab.is_visible("Play"),
    panel: tab.texts(css(".panel")),
    choices: fields.map(it => tab.value(it))
      + tab.texts(css("[aria-pressed=true], label:has(:checked)")),
    dialogs: tab.count(css("dialog[open]")),
  }
}
