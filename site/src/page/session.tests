// The page without a GPU.
import test_tabs { css, open_tab, wait }
import ../testing/opening { open_world, skip_ahead }
import ../testing/picture { color_at }

with test_tabs

test "a browser with no GPU is told why there's nothing to see" {
  tab = open_tab("/")
  wait(100ms)
  expect tab.is_visible("This page needs WebGPU.")
  expect tab.count(css(".marks li")) == 0
}

test "a brew outlasts the loss of the GPU" {
  set_time_limit(480s)
  tab = open_world()
  skip_ahead(tab, 16s)
  tab.lose_gpu(missing_for: 1s)
  skip_ahead(tab, 3s)
  expect color_at(tab, -6, 85).g > 180
}
