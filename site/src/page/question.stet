// What the page does while a deed waits for the answer to its question. The evening holds its clock
// still, and the rest is here. "Start afresh?" needs none of it, since no press is under way when
// a button or a list raises that.
//
// A stray press is kept from doing harm at three times, each in one place:
// - As a finger lands on a slider, slider.stet waits to see whether it's only scrolling.
// - As a press raises the question, this file ends that press, so that it can't answer it too.
// - After a click has closed any dialog or notice, shield.stet stops a second click there.
import browser
import ./evening
import ./pointer

// The picture may never hear the pointer lift, so any drag ends here.
task end_drag {
  run while evening.is_deed_waiting

  pointer.let_go()
}

// The picture and the sliders do their deeds before a touch has ended. The browser would then make
// a click of that touch, on whichever answer had come up under the finger.
pub fn watch_touches() {
  window.on_touchend(touch => {
    acts_early = touch.target?.as<Element>()?.matches("canvas, [type=range]") == true
    if acts_early and evening.is_deed_waiting { touch.prevent_default() }
  })
}

// The question takes the focus only for a while, so the ring keeps its place.
pub fn blur_picture() {
  if not evening.is_deed_waiting { pointer.hide_ring() }
}
