// The page without a GPU.
import test_tabs { becomes_true, css, open_tab, wait }
import ../testing/opening { open_world, skip_ahead, wait_for_panels }
import ../testing/panels {
  counter_list, figure, goes_on_pouring, grams_of, on_the_counter, under_the_cone, wait_for_grams,
}
import ../testing/picture { color_at }
import ../testing/pressing { open_slow_circles, press_at }

with test_tabs

test "a browser with no GPU is told why there's nothing to see" {
  tab = open_tab("/")
  wait(100ms)
  expect tab.is_visible("This page needs WebGPU.")
  expect tab.count(css(".marks li")) == 0
}

test "a brew outlasts the loss of the GPU" {
  set_time_limit(480s)
  tab = open_world()
  skip_ahead(tab, 16s)
  tab.lose_gpu(missing_for: 1s)
  skip_ahead(tab, 3s)
  expect color_at(tab, -6, 85).g > 180
}

test "a brew waits while there's no GPU, and then a cup from before can still be brought back" {
  set_time_limit(480s)
  tab = open_slow_circles()
  press_at(tab, 50, :click("Swap the cup"))
  wait_for_grams(tab, "In the cup", 30)
  (time, poured) = (figure(tab, "Time"), grams_of(tab, "Poured"))
  tab.lose_gpu(missing_for: 5s)
  wait(4s)
  expect tab.is_visible("This page needs WebGPU.")
  expect figure(tab, "Time") == time and grams_of(tab, "Poured") == poured

  expect becomes_true(5s, () => not tab.is_visible("This page needs WebGPU."))
  expect goes_on_pouring(tab) and on_the_counter(tab) == ["cup 1"]
  expect counter_list(tab)[1].starts_with("Medium · 50 g")

  tab.press("b")
  wait_for_panels()
  expect under_the_cone(tab) == ["cup 1"] and 50 <= grams_of(tab, "In the cup") <= 51
}
