import test_tabs { wait }
import ./helpers { column, drag, open_game, point, remark, score, slide, stars }

with test_tabs

test "a drag says how far it has gone, and counts as a slide when it's let go" {
  tab = open_game()
  expect score(tab) == ["1 break in the trail", "0 slides, par 1"]
  point(tab, 520.0, 430.0)
  tab.pointer_down()
  expect remark(tab) == "Crack A runs unbroken. Drag either block along it."
  point(tab, 540.0, 478.0)
  expect remark(tab) == "The left block is 2 steps down. Let go to leave it there."
  tab.pointer_up()
  expect remark(tab) == "Crack A isn't home yet. Look for stripes and fossils that match."
  expect score(tab) == ["1 break in the trail", "1 slide, par 1"]
}

test "a drag that misses every crack moves nothing, and says what to do" {
  tab = open_game("/?cliff=2")
  drag(tab, (800.0, 430.0), (-30.0, -72.0))
  expect remark(tab) == "Pick a crack first, by touching it or pressing its letter."
  expect score(tab)[1] == "0 slides, par 2"
}

test "where there's only one crack, a block can be dragged from anywhere" {
  tab = open_game()
  drag(tab, (800.0, 430.0), (-30.0, -72.0))
  expect stars(tab) == "3 of 3 stars"
}

test "the buttons move a block only once its crack is picked" {
  tab = open_game()
  expect tab.is_disabled("Slide up") and tab.is_disabled("Let go") and tab.is_disabled("Undo")
  tab.click("Crack A")
  tab.click("Slide up")
  expect remark(tab) == "The right block is 1 step up. Let go to leave it there."
  tab.click("Slide down")
  expect tab.is_disabled("Let go")
  tab.click("Slide down")
  tab.click("Let go")
  expect score(tab)[1] == "1 slide, par 1"
}

test "Escape or a hint drops a drag, so that the pointer coming up slides nothing" {
  key = each("escape", "h")
  tab = open_game()
  point(tab, 540.0, 430.0)
  tab.pointer_down()
  point(tab, 510.0, 358.0)
  tab.press(key)
  tab.pointer_up()
  expect score(tab) == ["1 break in the trail", "0 slides, par 1"]
}

test "Undo and Restart both put the rock back, and only Restart forgets the slide" {
  (button, slides) = each(("Undo", "1 slide, par 1"), ("Restart", "0 slides, par 1"))
  tab = open_game()
  before = column(tab, 800.0, 420.0)
  slide(tab, "a", 2)
  wait(1s)
  expect column(tab, 800.0, 420.0) != before
  tab.click(button)
  wait(1s)
  expect column(tab, 800.0, 420.0) == before and score(tab)[1] == slides
}
