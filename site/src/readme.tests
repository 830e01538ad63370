import test_tabs { css, open_tab }
import ./pages { load }

const readme: [u8] = embed "../../README.md"

test "README.md's example gives the figures that it shows" with test_tabs {
  set_time_limit(120s)
  text = readme.utf8() else panic("it's text")
  file = text.cut_text("```csv\n").1?.cut_text("```").0 else panic("it has a file to load")
  tab = open_tab("/")
  load(tab, file, name: "contracts.csv", closing: "2026-12")

  expect text.contains("The page says \"{tab.texts(css("h1"))[0]}\"")
  lines = tab.texts(css(".bridge .name, .bridge .amount")).chunks(2).map(it => it.join(" | "))
  expect lines.size == 7 and lines.filter(line => not text.contains("| {line} |")) == []

  kept = tab.texts(css(".kept dd b"))
  expect text.contains("{kept[0]} net, and {kept[1]} gross")
}
