// The districts. terrain.stet and interest.stet say what each symbol is.

pub const monday = """
  ####SSS###########CCC####SSS##
  ####SSS###########CCC####SSS##
  o,,,,,,,,,,,oW................
  ,,,,,,,,,,,,,W................
  ,,,,,,,,,==,,W..t.t.........T.
  ,,,,,,,,,,,,,W................
  ,,,,,,,,,,,,444.....~~~.......
  ,,,,,@,,,,,,444.....~~~.......
  ,,,,,,,,,,,,444.....~~~.......
  ,,,,,,,,,,,,,W..............T.
  ,,,,,,,,,,,,,W:::::...........
  ,==,,,,,,,==,W::T::...........
  ,,,,,,,,,,,,,W:::::..______...
  o,,,,RRRR,,,oW*****..______.**
  ##############-------UUUUUU---
  ##############-------UUUUUU---
  """

pub const tuesday = """
  ##SSS#######HHH#######SSS#CCC#
  ##SSS#######HHH#######SSS#CCC#
  .........W,,,,,,,,,oW.........
  .........W,,,,,,,,,,W.........
  ........444,,,,,,,,,W.......T.
  .T......444,,o,,,,,,W..t.t....
  ........444,,,,,CCC,W.........
  .........W,,,,,,CCC,W......HHH
  .........W,,,o,,,,,,W......HHH
  ......@..W,,,,,,,,,333........
  .........W,,,,,,,,,333........
  :::::::::W,==,,,,,,333........
  :T:::::T:W,,,,,,,,,,W...______
  :::***:::Wo,,RRRR,,oW**.______
  ---------############---UUUUUU
  ---------############---UUUUUU
  """

pub const wednesday = """
  #BBB######CCC#######BBB###CCC#
  #BBB######CCC#######BBB###CCC#
  ::::::::::::::W...............
  :::::::::::::555..............
  ::::T::::T:::555.......SSS....
  :::::::::::::555.......SSS..T.
  ..~~~~~~~~~~~~W...............
  ..~~~~~~~~~~~~W...~~~~~~~~~~..
  ..............W...~~~~~~~~~~..
  ..SSS.........W...............
  ..SSS........333..............
  .........@...333....t.t.......
  .............333........______
  T............TW*****....______
  ###############---------UUUUUU
  ###############---------UUUUUU
  """

pub const thursday = """
  #BBB##################HHH#####
  #BBB##################HHH#####
  ,,,,,,,,,,,,,oW::::::::::::::T
  ,,,,,,,,,,,,,444:::*::::::::::
  ,,,,,,,@,,,,,444:::*::*****:::
  ,,,,,,,,,,,,,444:::*::::::*:::
  o,==,,RRRR,,,,W::::***:CCC*:::
  WWWWWWWWWWWWWWWW*::::::CCC::::
  #HHH#BBB#CCC#SSS*:::::::::::**
  #HHH#BBB#CCC#SSS*:444:::::::::
  ................WW444WWWWWWWWW
  ..................444.........
  ..______.................~~~..
  T.______.....t.t.............T
  --UUUUUU----------------------
  --UUUUUU----------------------
  """

pub const friday = """
  ###CCC######SSS#######CCC#SSS#
  ###CCC######SSS#######CCC#SSS#
  .........Wo,,,,,,,,oW.........
  ........222,,,,,,,,,W.........
  .t..t...222,,,,,,,,444......T.
  ........222,,,,,,,,444........
  .........W,,,~~~,,,444........
  .........W,,,~~~,,,,W.....HHH.
  ......@..W,,,~~~,,,,W.....HHH.
  ........222,,,,,,,,,W.........
  ........222,,,,,,,,,W.T.......
  ::::::::222,,,,,,,,,W.........
  :T:::::::W,,,==,==,,W..______.
  ****:::::Wo,,,,,,,,oW*.______.
  ---------############--UUUUUU-
  ---------############--UUUUUU-
  """

pub const saturday = """
  #SSS##########CCC#######BBB###
  #SSS##########CCC#######BBB###
  .........Wo,,,,,,,,oW:::::::::
  ........555,,,,,,,,444::::::T:
  .....@..555,,,,,,,,444::::::::
  ........555,,,,,,,,444::**::::
  .........W,,,o,,o,,,W::::*:HHH
  T.......TW==,,,,,,==W::::*:HHH
  WWWWWWWWWWWWWWWWWWWWW:::::::::
  #HHH#SSS###CCC##BBB##:444:::::
  #HHH#SSS###CCC##BBB##W444WWWWW
  ......................444.....
  ......______................t.
  T.....______.................T
  ------UUUUUU------------------
  ------UUUUUU------------------
  """
