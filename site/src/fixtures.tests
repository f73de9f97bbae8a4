import ./days { Day }
import ./outing { Outing }
import ./sundays
import ./tile { Tile }
import ./vector { Vector }

// A lobby, a yard and a square, with a door for three and then a door for two between them.
pub const sample_map = """
  ##SSS###########CCC###########
  ##SSS###########CCC###########
  ,,,,,,,,,,W...................
  ,,,,,,,,,,W...................
  ,,,,,,,,,333........*.........
  ,,,,,@,,,333........*..~~.....
  ,,,,,,,,,333........*..~~.....
  ,,,,,,,,,,W.............222...
  ,,,,,,,,,,WWWWWWWWWWWWWW222WWW
  ,,,,,,,,,,W#SSS#CCC#....222...
  ,,,,,,,,,,W#SSS#CCC#..........
  ,,,,,,,,,,W...................
  ,,,,,,,,,,W..........______...
  ,,,,,,,,,,W..........______...
  ---------------------UUUUUU---
  ---------------------UUUUUU---
  """

// What each symbol of a map does. These are written out, so that no test asks the game's own table.
pub const open_symbols = ".,:_"
pub const low_symbols = "-~t=R"
pub const tall_symbols = "#W*ToUSCHB2345"

// The sample map, with something else in place of the hedge between at(19, 5) and at(21, 5).
pub fn map_with(symbol: Char) -> Text { sample_map.replace("*", "{symbol}") }

pub fn at(column: Int, row: Int) -> Vector { Tile { column, row }.center() }

// The six days and a few of Sunday's tours, for the tests that take too long to try all 999.
pub fn sample_outings() -> List<Outing> {
  Day.all.map(day => Outing.day(day)) + [1, 2, 4, 10, 37, 999].map(number => Outing.sunday(number))
}

pub fn map_of(outing: Outing) -> Text {
  match outing {
    :day(day) => days.map_of(day)
    :sunday(number) => sundays.plan_of(number).map
  }
}
