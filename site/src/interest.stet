// What a tourist would rather be looking at. The symbol stands for such a shop on a map.
pub table Interest | symbol: u8 | shop: Str       | sign: Str | color: Literal {
  shoes            | 'S'        | "the shoe shop" | "SHOES"   | "#3d8bd9"
  cake             | 'C'        | "the cake shop" | "CAKE"    | "#ee6fa6"
  hats             | 'H'        | "the hat shop"  | "HATS"    | "#f0a020"
  books            | 'B'        | "the bookshop"  | "BOOKS"   | "#8b63d6"
}

expect Interest.all.all(it => it.shop.contains(it.name[..3]) and it.sign == it.name.upper_ascii())
