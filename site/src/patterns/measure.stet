// Every number that the jeweler can enter, with its limits.
import json { Json }
import ../common/numbers { brief }
import ../common/refusal { Refusal }

pub table Measure | label: Str         | unit: Str | low: F64 | high: F64 | usual: F64 {
  stone_diameter  | "Stone diameter"   | "mm"      | 2.0      | 50.0      | 8.0
  stone_length    | "Stone length"     | "mm"      | 2.0      | 50.0      | 12.0
  stone_width     | "Stone width"      | "mm"      | 2.0      | 50.0      | 9.0
  corner          | "Corner radius"    | "mm"      | 0.0      | 25.0      | 2.5
  girth           | "Stone girth"      | "mm"      | 6.0      | 180.0     | 45.0
  ease            | "Ease"             | "mm"      | 0.0      | 1.0       | 0.1
  lip             | "Lip above girdle" | "mm"      | 0.0      | 3.0       | 0.6
  height          | "Wall height"      | "mm"      | 1.0      | 20.0      | 4.0
  taper           | "Taper"            | "°"       | 1.0      | 60.0      | 28.0
  finger          | "Inside diameter"  | "mm"      | 10.0     | 30.0      | 17.3
  finger_girth    | "Circumference"    | "mm"      | 32.0     | 94.0      | 54.0
  us_size         | "US ring size"     | ""        | 0.0      | 22.0      | 7.0
  band_width      | "Band width"       | "mm"      | 1.0      | 25.0      | 4.0
  wrist_width     | "Inside width"     | "mm"      | 35.0     | 80.0      | 58.0
  wrist_depth     | "Inside depth"     | "mm"      | 25.0     | 65.0      | 44.0
  opening         | "Opening"          | "mm"      | 10.0     | 50.0      | 26.0
  middle_width    | "Width at middle"  | "mm"      | 3.0      | 50.0      | 16.0
  end_width       | "Width at ends"    | "mm"      | 3.0      | 50.0      | 9.0
  thickness       | "Sheet thickness"  | "mm"      | 0.1      | 3.0       | 0.8
  kerf            | "Saw cut"          | "mm"      | 0.1      | 1.0       | 0.3
  filing          | "Filing allowance" | "mm"      | 0.0      | 1.5       | 0.3
  sheet_width     | "Width"            | "mm"      | 5.0      | 210.0     | 80.0
  sheet_height    | "Height"           | "mm"      | 5.0      | 160.0     | 50.0
  hole            | "Hole diameter"    | "mm"      | 0.5      | 100.0     | 6.0
  distance        | "Real distance"    | "mm"      | 1.0      | 300.0     | 50.0
  across          | "Across"           | "mm"      | -500.0   | 500.0     | 0.0
  down            | "Down"             | "mm"      | -500.0   | 500.0     | 0.0
  turn            | "Turn"             | "°"       | -360.0   | 360.0     | 0.0
}

pub Measure is Json

pub fn Measure.allows(self, value: F64) -> Bool { @low <= value <= @high }

pub fn Measure.refusal(self) -> Refusal {
  unit = if @unit == "mm" { " mm" } else { @unit }
  Refusal { reason: "{@label} has to be from {brief(@low)} to {brief(@high)}{unit}." }
}

pub fn Measure.check(self, value: F64) {
  if not @allows(value) { fail @refusal() }
}

expect Measure.all.all(measure => measure.allows(measure.usual))
