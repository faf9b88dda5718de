// The example in README.md runs as it's shown there.
import test_tabs { css, open_tab }
import ../files/opening { Chosen }
import ../files/zed { choose }
import ./screens { story_in }

with test_tabs

const readme: [u8] = embed "../../../README.md"
const example = embed "../../../example/"

fn is_in_readme(text: Str) -> Bool { readme.contains(text) }

test "the example's three files lead to its work order" {
  files = example.map(((name, bytes)) => Chosen { name, text: Text(bytes.utf8_lossy()) })
  expect files.size == 3 and files.all(file => is_in_readme("```csv\n{file.text else ""}```"))
  tab = open_tab("/")
  choose(tab, files)
  expect is_in_readme("\"{tab.texts(css("h1"))[0]}\"")

  tab.click("Zed on Thu, Jan 7")
  expect is_in_readme("\"{tab.texts(css(".health b"))[0]}\"")
  ending =
    "A full charge isn't enough, but with a new battery too, it would have ended the day at 23%."
  expect story_in(tab).ends_with(ending) and is_in_readme(ending)

  tab.click("Close")
  tab.click("Repair plan")
  expect tab.value("Budget") == "400" and is_in_readme("\"{tab.texts(css("h1"))[0]}\"")
  tab.click("Download the work order")
  expect is_in_readme("```csv\n{tab.downloads()[0].text().lines().join("\n")}\n```")
}
