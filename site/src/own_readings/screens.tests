// The tests in this folder open a district's own files, and read the screens back. There's a file
// for each subject. They write their tablets' days with files/zed.tests, and share these helpers.
import test_tabs { BrowserTab, css }
import ../files/zed { Lines }

pub const no_gaps = "No days have gaps in their readings."

pub fn failures_in(tab: BrowserTab) -> List<Text> {
  tab.texts(css(".failures tbody td"))
    .chunks(7)
    .list()
    .map(cells => "{cells[1]}, {cells[4]}: {cells[6]}")
}

// Each job is followed by the number of failures that it prevents.
pub fn jobs_in(tab: BrowserTab) -> List<Text> {
  tab.texts(css(".job-list .cause-icon + span, .job-list b"))
}

pub fn story_in(tab: BrowserTab) -> Text { tab.texts(css(".story"))[0] }

// The screens say what they do of Zed's own files.
pub fn expect_worn(tab: BrowserTab) {
  expect tab.texts(css("h1")) == ["1 of 1 tablet died in class. Only 1 battery is worn."]
  expect tab.texts(css(".gap-count")) == [no_gaps]
  expect failures_in(tab)
    == ["Thu, Jan 7, 1:00 pm: Worn battery", "Wed, Jan 6, 1:00 pm: Worn battery"]
  expect tab.texts(css(".carts h3, .cart small")) == ["Elm Street cart 3", "1", "2", "3", "4"]
  expect tab.texts(css("[aria-label=School] span:first-child, [aria-label=Model] span:first-child"))
    == ["Elm Street", "Wren 7"]
  tab.click("Batteries")
  expect tab.texts(css("tbody td"))
    == ["Zed", "Elm Street", "Wren 7", "Worn", "Worn battery", "2", "0", "55%"]
  tab.click("Repair plan")
  expect jobs_in(tab) == ["Replace the battery in Zed", "2"]
}

pub fn download(tab: BrowserTab) -> Lines {
  tab.click("Download readings")
  [tablets, timetable, readings] = tab.downloads()
      .map(file => file.text().lines().map(line => Text(line)))
    else panic("there are three")
  Lines { tablets, timetable, readings }
}
