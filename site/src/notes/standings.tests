import test_tabs { BrowserTab, css, in_row }
import ../player { open_finished, open_finished_after, open_finished_exactly, sample_game }
import ../rules/samples { all_long, zigzag }

with test_tabs

test "the predictors are ranked by their records, with the rounds that each was followed for" {
  set_time_limit(120s)
  tab = open_finished(sample_game)
  expect tab.texts(css("tbody tr")) == [
    "Two back What follows your last two 32 25 22",
    "Three back What follows your last three 32 0 0",
    "Four back What follows your last four 32 0 0",
    "Favorite Which wait you pick most 25 15 9",
    "One back What follows your last wait 24 0 0",
    "Nerves How you take winning and losing 24 0 0",
  ]
}

// There's one row of headings and six of figures, lined up in columns, and none is out of sight.
fn expect_one_table(tab: BrowserTab, screen_width: Int) {
  expect tab.texts(css("thead th")) == ["Predictor", "Right", "Followed", "Hits"]
  cells = tab.bounding_boxes(css("th, td"))
  expect cells.size == 7 * 4
  for i, cell in cells {
    expect cell.x == cells[i % 4].x and cell.y == cells[i - i % 4].y
    expect 0.0 <= cell.x and cell.x + cell.width <= F64(screen_width)
  }

  expect not tab.overflows_horizontally(css("html, .notes, .data-table"))
}

test "the predictors are one table that fits the screen, down to a small phone's" {
  set_time_limit(120s)
  tab = open_finished_exactly(sample_game)
  tab.set_reduced_motion(true)

  // These are on both sides of each width at which the layout changes.
  for width in [1280, 992, 991, 640, 481, 480, 390, 340] {
    tab.resize(width, 640)
    expect_one_table(tab, width)
    expect tab.bounding_box(css(".data-table")).height <= 640.0
  }

  shown = tab.texts(css(".data-table"))[0]
  expect shown.starts_with(
    "Predictor Right Followed Hits Two back What follows your last two 32 25 22 "
  )
  for heading in ["Right", "Followed", "Hits"] {
    expect shown.words().list().count(word => word == heading) == 1
  }

  // With no menu to sort by, the headings do that.
  expect tab.texts(css(".notes select")).is_empty()
  tab.click(css("thead button", text: "Followed"))
  expect tab.texts(css("tbody tr > :nth-child(3)")) == ["0", "0", "0", "0", "15", "25"]
  expect_one_table(tab, 340)
}

test "it's still one table on a small phone, with what each predictor came in with" {
  set_time_limit(120s)
  tab = open_finished_after([all_long, zigzag, zigzag, zigzag], zigzag)
  tab.set_reduced_motion(true)
  tab.resize(340, 640)
  expect_one_table(tab, 340)
  expect not tab.overflows_horizontally(css(".room"))
  expect tab.texts(in_row("Two back", css("th, td")))
    == ["Two back What follows your last two Came in with 115 of 120.", "40", "40", "40"]
  expect tab.texts(in_row("Favorite", css("i"))) == ["Came in with 60 of 120."]
}
