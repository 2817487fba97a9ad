// Jobs to start from.
import ./draft { Row }
import ./job { Vein }

pub table Example | label: Str {
  kitchen         | "Kitchen with an island"
  waterfall       | "Waterfall island"
  bathroom        | "Bathroom"
  lobby           | "Book-matched lobby wall"
  table_top       | "Dining table"
}

pub fn Example.rows(self) -> List<Row> {
  match self {
    :kitchen => [
      single("Island top", 2100, 950), single("Counter", 1800, 620), pair("Backsplash", 1200, 600),
    ]
    :waterfall => [single("Island top", 2400, 900), pair("Waterfall ends", 900, 880)]
    :bathroom => [
      single("Vanity top", 1400, 550),
      single("Tub surround", 1700, 560),
      single("Shower bench", 900, 400, vein: :either),
      single("Threshold", 820, 120),
      single("Niche shelf", 600, 150, vein: :either),
    ]
    :lobby => [pair("Wall panels", 2000, 1050), single("Desk front", 1500, 400, vein: :either)]
    :table_top => [single("Table top", 2400, 1100)]
  }
}

fn single(name: Str, length: Int, width: Int, vein: Vein = :along) -> Row {
  Row { id: 0, name, length: "{length}", width: "{width}", vein }
}

fn pair(name: Str, length: Int, width: Int) -> Row {
  Row { ..single(name, length, width), is_mirrored: true }
}
