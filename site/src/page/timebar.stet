// The timeline under the picture, with its clock, its marks and its buttons.
import icons { Icon }
import ../remark { Remark }
import ../ticks { Tick, clock_face }
import ./evening
import ./slider { Slider }

pub table Jump  | label: Str      | shortcut: Str {
  previous_mark | "Previous mark" | "<"
  step_back     | "Step back"     | ","
  step_forward  | "Step forward"  | "."
  next_mark     | "Next mark"     | ">"
  now           | "Return to Now" | "n"
}

// Where a jump leads, which is none if there's nowhere to go.
fn destination(jump: Jump) -> Tick? {
  timeline = evening.timeline
  tick = timeline.world.tick()
  match jump {
    :previous_mark => timeline.previous_mark()
    :step_back => if tick > timeline.start { tick - 1 } else { none }
    :step_forward => tick + 1
    :next_mark => timeline.next_mark()
    :now => if timeline.is_in_the_past() { timeline.now } else { none }
  }
}

pub fn make(jump: Jump) { evening.go_to(destination(jump) else return) }

pub view Timebar() {
  live is_past = evening.timeline.is_in_the_past()

  <div class="timebar">
    <div class="readout">
      <span role="timer">{clock_face(evening.timeline.world.tick())}</span>
      <span role="status" class.past={@is_past}>
        if @is_past { "Showing the past" } else { "The present" }
      </span>
    </div>
    <Line/>
    <div class="jumps">
      for jump in Jump.all { <JumpButton jump={jump}/> }
    </div>
  </div>
}

view Line() {
  live start = evening.timeline.start
  live now = evening.timeline.now

  // The marks move in steps of under a pixel, so that they aren't all laid out in every frame.
  live step = (@now - @start) / 2000 + 1

  <div class="line">
    // A press on the thumb itself changes no value, and still pauses.
    <Slider
      aria-label="Timeline"
      aria-valuetext={clock_face(evening.timeline.world.tick())}
      min={@start}
      max={@now}
      at={evening.timeline.world.tick()}
      on.grab={evening.pause()}
      // While a finger rests on a moment, the clock goes on, and that moment may be forgotten.
      on.slide={evening.go_to(value.clamp(@start, @now))}
    />
    <div
      class="marks"
      style.--start={@start / @step * @step}
      style.--length={max((@now - @start) / @step * @step, 1)}
    >
      <Marks marks={evening.timeline.marks}/>
    </div>
  </div>
}

view Marks(marks: [Remark]) {
  for k, mark in marks key k {
    <span
      class="mark {mark.kind.name}"
      style.--at={mark.at}
      role="img"
      aria-label="At {clock_face(mark.at)}, {mark.kind.words} {mark.livery.title}"
    >
      if mark.kind == :blunder { "!" }
    </span>
  }
}

view JumpButton(jump: Jump) {
  <button
    class.icon={jump != :now}
    aria-label={if jump == :now { "Now" } else { jump.label }}
    data-tip={jump.label}
    data-tip-keys={jump.shortcut.upper_ascii()}
    disabled={destination(jump) is none}
    on.click={make(jump)}
  >
    match jump {
      :previous_mark => <Icon name={icons.chevron_first}/>
      :step_back => <Icon name={icons.chevron_left}/>
      :step_forward => <Icon name={icons.chevron_right}/>
      :next_mark => <Icon name={icons.chevron_last}/>
      :now => "Now"
    }
  </button>
}
