import test_tabs { BrowserTab, css, open_tab }
import ../contract_file/samples { headings }
import ../pages { bridge_amounts, load, open_example }

with test_tabs

fn last_13_points(tab: BrowserTab) -> Text {
  points = tab.attribute(css(".revenue polyline"), "points") else ""
  points.words().list()[24..].map(point => point.cut(',').1 else "").join(" ")
}

fn block(tab: BrowserTab, month: Str, kind: Str) -> Text? {
  tab.attribute(css("[data-month='{month}'] .kind-{kind}"), "style")
}

test "the line and the bars are drawn from the filtered view" {
  tab = open_example(query: "sizes=small")

  // Small companies pay $600, $400 during the pause, $750 after the upgrade, and then $450.
  expect tab.texts(css(".revenue .tick")) == ["$0", "$200", "$400", "$600", "$800"]
  expect last_13_points(tab) == "25.0 25.0 50.0 50.0 6.3 6.3 6.3 43.8 43.8 43.8 43.8 43.8 43.8"
  expect tab.texts(css(".bars .tick")) == ["−$400", "−$200", "$0", "$200", "$400"]
  expect block(tab, "2026-04", "upgraded") == "bottom: 50%; height: 43.75%;"
  expect block(tab, "2026-07", "canceled") == "bottom: 12.5%; height: 37.5%;"

  tab.click(css(".legend .kind-canceled"))
  expect last_13_points(tab) == "0.0 0.0 0.0 0.0 0.0 0.0 0.0 100.0 100.0 100.0 100.0 100.0 100.0"
  expect tab.count(css(".column i")) == 2 and tab.count(css(".column .kind-new.faint")) == 1
}

// At $100 the line is at the very top of its chart, and at $0 it's at the very bottom.
test "a level line touches no words, however high it is" {
  set_time_limit(120s)
  (price, depth) = each((85, "15.0"), (100, "0.0"), (0, "100.0"))
  tab = open_example()
  load(tab, "{headings}\nAsh,Small,Solo,monthly,{price},2020-01,", closing: "2026-12")
  expect tab.attribute(css(".revenue polyline"), "points")
    == List.filled_by(37, index => "{index},{depth}").join(" ")

  for width in [390, 1440] {
    tab.resize(width, 900)
    chart = tab.bounding_box(css(".revenue svg"))
    line = chart.y + chart.height * F64(100 - price) / 100.0
    for words in tab.bounding_boxes(css(".trend .caption, .trend .legend button, .tick span")) {
      is_beside = words.x + words.width < chart.x or words.x > chart.x + chart.width
      is_clear = words.y + words.height < line - 2.0 or words.y > line + 2.0
      expect is_beside or is_clear
    }
  }
}

test "pointing at a month reads it out, and clicking it makes it the period" {
  tab = open_example()
  tab.hover("Show only Apr 2026")
  expect tab.texts(css(".readout")) == ["Apr 2026 $3,333.33 → $3,683.33"]
  expect tab.texts(css(".legend b")) == ["$0.00", "$0.00", "+$350.00", "$0.00", "$0.00"]
  tab.hover(css("h1"))
  expect tab.texts(css(".readout")) == ["Dec 2026 $3,443.33 → $3,943.33"]

  tab.click("Show only Jul 2026")
  expect bridge_amounts(tab) == "$3,683.33 $0.00 $0.00 $0.00 $0.00 −$300.00 $3,383.33"
  expect tab.count(css(".months .outside")) == 35
}

test "the slider sets the period, and follows it when it's set elsewhere" {
  tab = open_example()
  tab.press_in("Start of the period", "left")
  expect tab.is_visible("Seven-customer example · Dec 2025 – Dec 2026")
  tab.click("2025")
  tab.press_in("End of the period", "right")
  expect tab.is_visible("Seven-customer example · Jan 2025 – Jan 2026")
}

test "dragging the slider is one step for Back" {
  set_time_limit(120s)
  tab = open_example(query: "from=2024-01")
  tab.resize(1280, 1000)
  slider = css(".slider")
  middle = tab.bounding_box(slider).height / 2.0
  tab.point_at(slider, 8.0, middle)
  tab.pointer_down()
  tab.point_at(slider, 100.0, middle)
  tab.point_at(slider, tab.bounding_box(slider).width - 1.0, middle)
  tab.pointer_up()
  expect tab.is_visible("Seven-customer example · Dec 2026")
  tab.back()
  expect tab.is_visible("Seven-customer example · Jan 2024 – Dec 2026")
}

test "the arrow keys read out a month before the period, without picking other customers" {
  tab = open_example(query: "kind=canceled&from=2026-07&to=2026-07")
  tab.press_in("Show only Jul 2026", "left")
  expect tab.texts(css(".readout")) == ["Jun 2026 $300.00 → $300.00"]
}

// A screen reader says a slider's number, unless it has been given words for that.
fn spoken_thumbs(tab: BrowserTab) -> List<Text> {
  ["Start of the period", "End of the period"].map(
    thumb => tab.attribute(thumb, "aria-valuetext") else tab.value(thumb)
  )
}

test "each thumb tells a screen reader its month by name" {
  tab = open_tab("/")
  expect spoken_thumbs(tab) == ["Jan 2026", "Dec 2026"]
  tab.press_in("Start of the period", "right")
  expect spoken_thumbs(tab) == ["Feb 2026", "Dec 2026"]
}

fn change_period(tab: BrowserTab, way: Int) {
  match way {
    0 => tab.click("Q4")
    1 => tab.type("First month", "Jul 2026")
    2 => tab.type("Last month", "Feb 2024")
    3 => tab.click("Show only Apr 2026")
    4 => tab.press_in("Start of the period", "end")
    5 => tab.press_in("End of the period", "left")
    6 => tab.back()
    else => tab.reload()
  }
}

test "every thumb on the page names its end of the period, however that's set" {
  set_time_limit(120s)
  tab = open_example()
  ways = List.filled_by(8, way => way)
  for way in ways + ways.reversed() {
    change_period(tab, way)
    ends = tab.texts(css(".scope"))[0].replace("Seven-customer example · ", "")
    (first, last) = ends.cut_text(" – ")
    expect spoken_thumbs(tab) == [first, last else first]
    expect tab.count(css("[type=range], [role=slider]")) == 2
  }
}
