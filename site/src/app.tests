import test_tabs { css, open_tab, wait }

test "the first screen shows sky above and rock below" with test_tabs {
  tab = open_tab("/")
  wait(100ms)
  sky = tab.color_at(css("canvas"), 640.0, 5.0)
  rock = tab.color_at(css("canvas"), 640.0, 300.0)
  expect sky.b > sky.r and rock.r > rock.b
}
