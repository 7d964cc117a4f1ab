import test_tabs { css }
import ../helpers/page { start_game }

with test_tabs

test "the guide explains the tide and the medals" {
  tab = start_game()
  tab.click("Guide")
  for words in ["last four days", "60% in reserve", "Shift and Up", "12 for silver", "best score"] {
    expect tab.has_text(css(".guide"), words)
  }
}

test "the guide explains the choice, and lists its key" {
  tab = start_game()
  tab.click("Guide")
  for words in ["this childhood's buds", "waits out a hard one", "Tell a polyp to swim off early"] {
    expect tab.has_text(css(".guide"), words)
  }
}
