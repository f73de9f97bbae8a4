import ./tile { Tile }
import ./vector { Vector }

// A lobby, a yard and a square, with a door for three and then a door for two between them.
pub const sample_map = """
  ##SSS###########CCC###########
  ##SSS###########CCC###########
  ,,,,,,,,,,W...................
  ,,,,,,,,,,W...................
  ,,,,,,,,,333........*.........
  ,,,,,@,,,333........*..~~.....
  ,,,,,,,,,333........*..~~.....
  ,,,,,,,,,,W.............222...
  ,,,,,,,,,,WWWWWWWWWWWWWW222WWW
  ,,,,,,,,,,W#SSS#CCC#....222...
  ,,,,,,,,,,W#SSS#CCC#..........
  ,,,,,,,,,,W...................
  ,,,,,,,,,,W..........______...
  ,,,,,,,,,,W..........______...
  ---------------------UUUUUU---
  ---------------------UUUUUU---
  """

pub fn at(column: Int, row: Int) -> Vector { Tile { column, row }.center() }
