// The three files that a district is kept in.

pub table Form | label: Str  | header: Str {
  tablets      | "Tablets"   | "tablet,school,cart,model,watt_hours"
  timetable    | "Timetable" | "school,cart,date,lesson1,lesson2,lesson3,lesson4,lesson5,lesson6,lesson7"
  readings     | "Readings"  | "tablet,time,level,app,slot"
}

pub fn Form.columns(self) -> List<Text> { @header.split(',').list().map(name => Text(name)) }
