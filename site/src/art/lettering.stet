// A draughtsman's single-stroke capitals.
import unicode
import ../rules/sheet { column_width, letter_height }
import ./sketch { Sketch }

// Each stroke is a run of x and y digits, on a grid 6 wide and 8 tall. A ~ makes it a curve.
table strokes_of(letter: Str) -> Str? {
  "A"  => "083068 1555"
  "B"  => "30000838 0434 ~30515334 ~3455665738"
  "C"  => "~61301104173867"
  "D"  => "20000828 ~2051645728"
  "E"  => "60000868 0444"
  "F"  => "600008 0444"
  "G"  => "~61301104173867 676434"
  "H"  => "0008 6068 0464"
  "I"  => "3038 1050 1858"
  "J"  => "5056 ~56482806"
  "K"  => "0008 6005 2368"
  "L"  => "000868"
  "M"  => "0800356068"
  "N"  => "08006860"
  "O"  => "~305164573817041130"
  "P"  => "080030 0434 ~3051625334"
  "Q"  => "~305164573817041130 3669"
  "R"  => "080030 0434 ~3051625334 3468"
  "S"  => "~61301102135566573807"
  "T"  => "0060 3038"
  "U"  => "0005 6065 ~0517385765"
  "V"  => "003860"
  "W"  => "0018335860"
  "X"  => "0068 6008"
  "Y"  => "003460 3438"
  "Z"  => "00600868"
  "0"  => "~30525638161230"
  "1"  => "123038"
  "2"  => "~0220516308 0868"
  "3"  => "006033 ~3365573807"
  "4"  => "48400666"
  "5"  => "601003 ~034366573807"
  "6"  => "~5021051738663405"
  "7"  => "006028"
  "8"  => "~341230523406386634"
  "9"  => "~1847635130023463"
  "."  => "1727281817"
  ","  => "272819"
  ";"  => "2223 272819"
  ":"  => "2223 2728"
  "!"  => "3035 3738"
  "?"  => "~0230623435 3738"
  "'"  => "3022"
  "-"  => "1454"
  else => none
}

pub fn can_letter(letter: Str) -> Bool { strokes_of(letter) is not none }

// Text with a letter in each column, hanging from y = 0 and starting at x = 0. A letter that the
// draughtsman never learned leaves a gap, for the browser to fill.
pub fn lettered(text: Str) -> Sketch { lettered_with(text, "") }

// The same with a dot in each gap, so that a figure has something to bend into in every column.
pub fn dotted(text: Str) -> Sketch { lettered_with(text, "3434") }

fn lettered_with(text: Str, stand_in: Str) -> Sketch {
  var sketch = Sketch {}, left = 1.8
  for letter in unicode.graphemes(text) {
    for stroke in (strokes_of(letter) else stand_in).words() {
      digits = stroke.strip_prefix("~") else stroke
      spots = List.filled_by(digits.size / 2, index => {
        (x, y) = (F64(digits[2 * index] - '0'), F64(digits[2 * index + 1] - '0'))
        (left + x * 1.07, y * letter_height / 8.0)
      })

      if stroke.starts_with("~") { sketch.curve(spots) } else { sketch.line(spots) }
    }

    left += column_width
  }

  sketch
}

test "every letter of the record is drawn, inside its own column" {
  for letter in unicode.graphemes("ABCDEFGHIJKLMNOPQRSTUVWXYZ0123456789.,;:!?'-") {
    points = lettered(letter).strokes.flat_map(stroke => stroke.points)
    expect points.size >= 2 and points.all(point => 0.0 < point.x < column_width)
  }
}

expect dotted("ZOYA") == lettered("ZOYA")
