import shading { vec2 }
import test_tabs { open_tab, wait }
import ./looking { color_of, is_blue, is_green, is_purple, is_red, open_restaurant, redraw }
import ./rooms { Room }

with test_tabs

test "the hall, the workstations and a passage stand on a lawn" {
  tab = open_restaurant()
  redraw(tab)
  expect is_blue(color_of(tab, vec2(-20, -6)))
  expect is_red(color_of(tab, Room.grill.center() + vec2(-5.5, 0)))
  expect is_blue(color_of(tab, Room.ice_house.center() + vec2(-5.5, 0)))
  expect is_purple(color_of(tab, vec2(32, 0)))
  expect is_green(color_of(tab, vec2(32, 8)))
}

test "the picture comes back after the GPU has been lost" {
  tab = open_restaurant()
  tab.lose_gpu(missing_for: 1s)
  wait(3s)
  redraw(tab)
  expect is_red(color_of(tab, Room.grill.center() + vec2(-5.5, 0)))
}

test "a browser without a GPU is told so" {
  tab = open_tab("/")
  wait(100ms)
  expect tab.is_visible("This page needs a browser with WebGPU.")
}
