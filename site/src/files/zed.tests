// The files of a district with one tablet, whose worn battery is flat by 1 pm on both its days.
import test_tabs { BrowserTab, css, open_tab }
import ./opening { Chosen }

// Each file is a list of its lines, so line 1 is at 0.
pub data Lines { tablets: List<Text>, timetable: List<Text>, readings: List<Text> }

pub const all_reading = "Reading,Reading,Reading,Reading,Reading,Reading,Reading"

pub fn zed() -> Lines {
  var readings: List<Text> = ["tablet,time,level,app,slot"]
  for day in [6, 7] {
    for hour in 16..=23 {
      readings.push("Zed,2027-01-0{day - 1} {hour}:00,100,Asleep,4")
    }

    for hour in 0..=8 { readings.push("Zed,2027-01-0{day} 0{hour}:00,100,Asleep,4") }
    for hour in 9..=13 {
      readings.push("Zed,2027-01-0{day} {hour.zero_pad(2)}:00,{(13 - hour) * 20},E-reader,")
    }
  }

  Lines {
    tablets: ["tablet,school,cart,model,watt_hours", "Zed,Elm Street,3,Wren 7,20"],
    timetable: [
      "school,cart,date,lesson1,lesson2,lesson3,lesson4,lesson5,lesson6,lesson7",
      "Elm Street,3,2027-01-06,{all_reading}",
      "Elm Street,3,2027-01-07,{all_reading}",
    ],
    readings,
  }
}

// The names say nothing, since it's the headers that tell the files apart.
pub fn Lines.files(self) -> List<Chosen> {
  [
    Chosen { name: "r.csv", text: @readings.join("\n") },
    Chosen { name: "a.csv", text: @tablets.join("\n") },
    Chosen { name: "t.csv", text: @timetable.join("\n") },
  ]
}

pub fn choose(tab: BrowserTab, files: [Chosen]) {
  if tab.count(css(".drop-zone")) == 0 { tab.click("Open readings") }
  for file in files {
    tab.add_file(file.name, "text/csv", (file.text else "").bytes)
  }

  tab.drop_files(css(".drop-zone small"), files.map(file => file.name[..]))
}

pub fn open_with(lines: Lines) -> BrowserTab {
  tab = open_tab("/")
  choose(tab, lines.files())
  tab
}
