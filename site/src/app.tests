import test_tabs { css, wait }
import ./looking { brightness, hue, look, open_page, redraw, show_time, spot }

with test_tabs

test "the country is drawn where its map says" {
  set_time_limit(120s)
  tab = open_page()
  redraw(tab)
  expect hue(look(tab, spot(1, 7))) == :blue  // The river.
  expect hue(look(tab, spot(10, 9))) == :green  // A field.
  expect hue(look(tab, spot(8, 5))) == :gray  // The middle of a track.
  expect hue(look(tab, spot(8, 2))) == :gray  // Cobnut's yard.
  expect hue(look(tab, spot(18, 1))) == :gray  // A mountain.
  expect hue(look(tab, spot(11, 1, south: 0.2))) == :yellow  // An oak.
  expect hue(look(tab, spot(2, 4, south: -1))) == :red  // The roof of Ashby's station.
  expect hue(look(tab, spot(17, 4, east: 0.2, south: -0.5))) == :violet  // The tunnel's mouth.
  expect hue(look(tab, spot(17, 10, east: 0.2, south: -0.5))) == :violet  // Its exit.
}

test "the day plays in both directions, and can be scrubbed into the night" {
  set_time_limit(120s)
  tab = open_page()
  show_time(tab, 12)
  noon = brightness(look(tab, spot(10, 9)))
  tab.click("Play")
  wait(1200ms)
  expect tab.texts(css("#clock")) == ["12:30"]
  tab.click("Play backward")
  tab.click("4×")
  wait(1200ms)
  expect tab.texts(css("#clock")) == ["10:15"]

  show_time(tab, 1)
  wait(1s)
  expect tab.texts(css("#clock")) == ["01:00"]
  expect 30 < brightness(look(tab, spot(10, 9))) < noon - 50
}
