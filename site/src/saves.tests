import test_tabs { BrowserTab, css }
import ./playing { Twin, figures, leave_map, news, sit_out_the_ride, small_tab, times }

with test_tabs

// Goes back to the menu, and reads its records.
fn records_after_leaving(tab: BrowserTab) -> List<Text> {
  leave_map(tab, "All staircases")
  tab.texts(css(".best:has(small)"))
}

test "a record on Trifle Steps goes to more riders home, and then to less time" {
  set_time_limit(10m)
  tab = small_tab()
  sit_out_the_ride(Twin(tab, :trifle).tab)
  expect figures(tab)[0] == "0 of 41" and times(tab) == ["120.00 s", "27.31 s"]
  expect news(tab) == "New record set!"
  expect records_after_leaving(tab) == ["☆☆☆ 0 of 41 in 120.00 s"]

  var twin = Twin(tab, :trifle)
  for stop, gap in [86, 132] {
    twin.wait_until(stop, 0)
    for _ in 0..6 {
      twin.wait_ticks(gap)
      twin.squeeze()
    }
  }

  sit_out_the_ride(tab)
  expect news(tab) == "Record beaten! It was 0 of 41 in 120.00 s."
  expect records_after_leaving(tab) == ["☆☆☆ 10 of 41 in 68.12 s"]

  for (watching_ticks, time, said, record) in [
    (300, "35.91 s", "Record beaten! It was 10 of 41 in 68.12 s.", "★★★ 41 of 41 in 35.91 s"),
    (100, "27.31 s", "Record beaten! It was 41 of 41 in 35.91 s.", "★★★ 41 of 41 in 27.31 s"),
    (300, "35.91 s", "", "★★★ 41 of 41 in 27.31 s"),
  ] {
    twin = Twin(tab, :trifle)
    twin.conduct(watching_ticks: watching_ticks)
    expect times(tab) == [time, "27.31 s"] and news(tab) == said
    expect records_after_leaving(tab) == [record]
  }
}

test "a record from before rides were timed stays, until a ride as good gives it a time" {
  set_time_limit(10m)
  tab = small_tab()
  tab.store(:local, "records", `{"most_home": {"sundae": 63}}`)
  tab.reload()
  expect tab.texts(css(".best:has(small)")) == ["★★★ 63 of 63"]

  sit_out_the_ride(Twin(tab, :sundae).tab)
  expect news(tab) == ""
  expect records_after_leaving(tab) == ["★★★ 63 of 63"]

  var twin = Twin(tab, :sundae)
  twin.conduct()
  expect news(tab) == "New record set!"
  expect records_after_leaving(tab) == ["★★★ 63 of 63 in 37.24 s"]

  // A tab that's still running the untimed game saves a ride of its own.
  tab.store(:local, "records", `{"most_home": {"sundae": 63, "trifle": 10}}`)
  tab.reload()
  expect tab.texts(css(".best:has(small)")) == ["☆☆☆ 10 of 41", "★★★ 63 of 63 in 37.24 s"]
}
