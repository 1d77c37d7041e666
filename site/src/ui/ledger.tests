import test_tabs { css }
import ../looking { open_answer, ticket }

with test_tabs

test "once the ledger is sorted, each row's button is still about that row's acorn" {
  set_time_limit(480s)
  tab = open_answer("Wed", 11)
  tab.click("Ledger")
  for _ in 0..2 { tab.click(css("th button", text: "Sent")) }
  expect tab.texts(css("tbody tr")).filter(row => row.contains("→"))[..4] == [
    "Birchley → Dimmock 22:15 16:15 refused Why?",
    "Birchley → Dimmock 22:00 16:00 refused Why?",
    "Birchley → Dimmock 21:45 15:45 refused Why?",
    "Birchley → Dimmock 21:30 15:30 15:30 5 h 15 min 1 Follow",
  ]

  if each(true, false) {
    tab.click("Why? The 22:15 Birchley → Dimmock")
    expect ticket(tab)[0] == "Left behind: the 22:15 Birchley → Dimmock, due by 16:15"
    expect ticket(tab)[2] == "13:15 Held up for 5 steps by the 10:45 Ashby → Cobnut Follow"
  } else {
    tab.click("Follow the 21:30 Birchley → Dimmock")
    expect ticket(tab)[0] == "One acorn, due by 15:30"
    expect ticket(tab).last() == "15:30 Reaches Dimmock, 5 h 15 min older"
  }
}
