import test_tabs { css, wait }
import ../helpers/page { open_saved, start_with_swimmers, summary, wait_days }
import ../helpers/tanks { old_tank, well_kept_until, with_luma_at_sea }

test "the table lists every animal, and a name in it opens that animal's life" with test_tabs {
  set_time_limit(2m)
  tab = start_with_swimmers()
  wait_days(10)
  wait(500ms)
  tab.click("Follow Luma")
  expect summary(tab) == "Polyp, 16 days old, bud of Nori" and tab.is_visible("The life of Luma")
  expect tab.texts(css("tbody tr > :not(:nth-child(5))")) == [
    "Nori", "The sea", "Polyp", "20", "1",
    "Pip", "Nori", "Polyp", "17", "1",
    "Luma", "Nori", "Polyp", "16", "1",
  ]
  expect tab.is_visible("Reserves " + tab.texts(css("tbody tr > :nth-child(5)"))[2])
}

test "the dead are listed after the living" {
  colony = well_kept_until(6000).colony
  stages = members_of(colony.animals).map(member => member.stage)
  expect stages.size == colony.animals.size and stages.find("Died") == colony.living()
}

// A short window narrows the page, so both heights are tried.
test "reserves and returns can be read with no sideways scrolling, at any width from 320 px up"
    with test_tabs {
  set_time_limit(2m)
  tab = open_saved(old_tank(:bocas, 3, 1970))
  height = each(600, 1200)
  for width in [900] + List.filled_by(36, step => 320 + 32 * step) {
    tab.resize(width, height)
    panel = tab.bounding_box(css(".lineage"))
    cells = tab.bounding_boxes(css("tbody tr > :nth-child(5), tbody tr > :nth-child(6)"))
    is_inside = cells.size > 0 and cells.all(cell => {
      cell.width > 0.0 and panel.x <= cell.x and cell.x + cell.width <= panel.x + panel.width
    })

    is_scrolling = tab.overflows_horizontally(css("html, .lineage, .lineage > *, .score, .tide"))
    expect (width, is_inside, is_scrolling) == (width, true, false)
  }
}

test "a heading sorts the table, which keeps that order when a name is clicked" with test_tabs {
  tab = open_saved(old_tank(:bocas, 3, 1970))
  tab.click(css("th button", text: "Reserves"))
  by_reserves: List<Text> = ["Pip", "Kai", "Miso", "Coral", "Bree", "Opal", "Nori", "Wisp", "Luma"]
  expect tab.texts(css("tbody tr > :first-child")) == by_reserves
  reserves = tab.texts(css("tbody tr > :nth-child(5)"))
  expect reserves[0] == "36%" and reserves[8] == "99%"
  tab.click("Follow Kai")
  expect summary(tab) == "Medusa, 4 days old, bud of Luma"
  expect tab.texts(css("tbody tr > :first-child")) == by_reserves
}

test "the table lists one at sea between the living and the dead" with test_tabs {
  // Pip is older than Luma, so it isn't their birth that puts Luma first.
  var kept = with_luma_at_sea()
  while kept.colony.animals[1].is_alive() { kept.pass_tick() }
  tab = open_saved(kept)
  living = kept.colony.living()
  expect tab.texts(css("tbody tr > :nth-child(3)"))[living - 1..living + 2]
    == ["Medusa", "At sea", "Died"]
  expect tab.texts(css("tbody tr > :first-child"))[living..living + 2] == ["Luma", "Pip"]
}
