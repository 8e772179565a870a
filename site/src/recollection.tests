import test_tabs { BrowserTab, css }
import ./player { open_muted, open_remembering, switch, wake }
import ./rules/samples { all_long, memorized, zigzag }

with test_tabs

const asleep = "Please don’t touch the switch."

fn lines(tab: BrowserTab) -> List<Text> { tab.texts(css(".recollection p, .recollection li")) }

test "the start screen lists the remembered games, oldest first" {
  expect lines(open_muted()).is_empty() and not open_muted().is_visible("Forget me")
  expect lines(open_remembering([all_long]))
    == ["It remembers your last game.", "685 points caught 38 times"]
  expect lines(open_remembering([memorized, memorized])) == [
    "It remembers your last 2 games.",
    "7,750 points caught 0 times",
    "1,628 points caught 27 times",
  ]
  expect lines(open_remembering([all_long, zigzag, zigzag, zigzag])) == [
    "It remembers your last 3 games.",
    "781 points caught 36 times",
    "497 points caught 39 times",
    "497 points caught 39 times",
  ]
}

test "Forget me erases the games in every tab, doesn't wake the box, and leaves Space to do that" {
  (tab, other) = (open_remembering([all_long]), open_muted())
  match each("mouse", "space", "enter") {
    "mouse" => tab.click("Forget me")
    key => tab.press_in("Forget me", key)
  }

  expect lines(tab).is_empty() and lines(other).is_empty()
  expect tab.is_visible(asleep) and tab.is_focused(switch)
  tab.press("space")
  expect tab.is_visible("Oh. It’s you.")
}

test "a player who thinks better of Forget me doesn't lose the games to the next Space" {
  tab = open_remembering([all_long])
  tab.drag("Forget me", css("h1"))
  tab.press("space")
  expect tab.is_visible("Oh. You again.") and not tab.is_visible("Forget me")
}

const screens: List<(Int, Int)> = [
  (340, 640), (390, 844), (568, 320), (800, 360), (932, 430), (864, 1100), (865, 900), (1280, 800),
  (1920, 1080),
]

test "the games fit any screen, and the box is in view and doesn't move when it's woken" {
  set_time_limit(120s)
  tab = open_remembering([memorized, memorized, memorized])
  tab.store(:local, "best-points", "7750")
  for (width, height) in screens {
    tab.resize(width, height)
    tab.reload()
    expect (width, tab.overflows_horizontally(css("html, .room, .desk, .recollection, li")))
      == (width, false)
    before = tab.bounding_box(switch)
    expect (width, before.y + before.height <= F64(height)) == (width, true)
    wake(tab)
    expect (width, tab.bounding_box(switch)) == (width, before)
  }
}

test "the box doesn't slide under a double click on Forget me" {
  set_time_limit(120s)
  for (width, height) in screens {
    tab = open_remembering([all_long])
    tab.resize(width, height)
    tab.double_click("Forget me")
    expect (width, lines(tab).size, tab.is_visible(asleep)) == (width, 0, true)
    tab.close()
  }
}
