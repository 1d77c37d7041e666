import test_tabs { BrowserTab, css, open_tab }

with test_tabs

// Presses keys on the map, such as "right*6 enter". The cursor begins at Ashby, which is at column
// 2 and row 4 on Monday.
fn press_keys(tab: BrowserTab, keys: Str) {
  for word in keys.words() {
    (key, times) = word.cut('*')
    for _ in 0..(times?.to_int() else 1) { tab.press_in(css("#map"), key) }
  }
}

fn summary(tab: BrowserTab) -> List<Text> { tab.texts(css("#rail-left, #on-time")) }

test "Monday is solved with the keyboard alone" {
  tab = open_tab("/")
  press_keys(tab, "up*2 right*6 enter right*5 enter")
  press_keys(tab, "down*8 enter left*3 enter enter left*2 down*2 enter")
  for _ in 0..4 { tab.press_in("Bygone Tunnel", "right") }
  expect summary(tab) == ["16 of 72 to spare", "64 of 64 on time"]
}
