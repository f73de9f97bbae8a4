import ./interest { Interest }

pub table Tourist | title: Str | interest: Interest {
  mabel           | "Mabel"    | :shoes
  kofi            | "Kofi"     | :shoes
  ingrid          | "Ingrid"   | :shoes
  otto            | "Otto"     | :cake
  priya           | "Priya"    | :cake
  walt            | "Walt"     | :cake
  yuki            | "Yuki"     | :hats
  bruno           | "Bruno"    | :hats
  zora            | "Zora"     | :hats
  amir            | "Amir"     | :books
  edith           | "Edith"    | :books
  luz             | "Luz"      | :books
}
