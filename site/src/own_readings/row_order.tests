// The order of the files' rows decides nothing, and a download puts them in its own.
import test_tabs { css }
import ../files/zed { Diary, Lines, OwnCart, open_with, zed }
import ./screens { download }

with test_tabs

test "of two batteries that tie, the first by name is bought, whichever the files list first" {
  names = each<List<Text>>(["Amy", "Zed"], ["Zed", "Amy"])
  tab = open_with(OwnCart { tablets: names.map(name => (name, List.filled(2, Diary {}))) }.lines())
  expect download(tab).tablets[1..] == ["Amy,Elm Street,3,Wren 7,20", "Zed,Elm Street,3,Wren 7,20"]
  tab.click("Repair plan")
  tab.type("Budget", "60")
  expect tab.texts(css("[aria-label='Buy now'] .cause-icon + span, [aria-label='Buy now'] b"))
    == ["Replace the battery in Amy", "2"]
  expect tab.texts(css(".jobs > :last-child .cause-icon + span")) == ["Replace the battery in Zed"]
  tab.click("Download the work order")
  order = tab.downloads().last() else panic("it was just downloaded")
  expect order.text().lines()[1..] == ["Replace the battery in Amy,60,2"]
}

test "a download has the days' readings once each and in order, with no extra column" {
  (header, rows) = (zed().readings[0], zed().readings[1..].list())
  jumbled = rows.reversed() + rows[..3] + [Text("Zed,2027-01-03 01:00,50,Notes,")]
  readings = [Text("{header},note")] + jumbled.map(row => "{row},seen")
  downloaded = download(open_with(Lines { ..zed(), readings })).readings
  expect downloaded[..2] == ["tablet,time,level,app,slot", "Zed,2027-01-05 16:00,100,Asleep,4"]
  expect downloaded.size == 1 + 44 and downloaded[1..] == rows
}
