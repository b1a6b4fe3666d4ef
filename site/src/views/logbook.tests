// These read what the page says, which needs no GPU. app.tests looks at the picture.
import test_tabs { css, wait }
import ../looking { open_without_gpu, post_watchers, searched_for }

with test_tabs

test "the clock waits for three watchers, and can then be hurried or paused" {
  tab = open_without_gpu()
  tab.click("Take the case")
  wait(3s)
  expect tab.texts(css("time")) == ["Winter 15, year 1"]
  expect tab.has_text(css(".advice"), "Choose 3 beaches to watch.")

  post_watchers(tab)
  wait(4200ms)
  expect tab.texts(css("time")) == ["Winter 25, year 1"]
  tab.click("Hurry")
  wait(1s)
  tab.click("Pause")
  wait(3s)
  expect tab.texts(css("time")) == ["Spring 5, year 1"]
}

test "the logbook and the chart show what each watcher has counted" {
  (tab, game) = (open_without_gpu(), searched_for(60))
  post_watchers(tab)
  wait(24_200ms)

  watched = game.mystery.watchers.beaches
  counts = watched.map(beach => game.mystery.reported_at(beach).with_commas())
  expect counts.any(count => count != "0")
  expect tab.texts(css(".watchers span")) == watched.map(beach => game.ocean.name_of(beach))
  expect tab.texts(css(".watchers b")) == counts
  expect tab.texts(css(".beach b")) == counts.filter(count => count != "0")
}
