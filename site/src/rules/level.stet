// The five nights. Later ones have larger towns with more streets that look alike, and fewer peeks.

pub table Level | title: Str | columns: i8 | rows: i8 | landmarks: Int | peeks: Int | shortest: Int
    | longest: Int | is_cloudy: Bool {
  grandma  | "Home from Grandma’s"   | 4 | 3 | 4  | 3 | 5 | 7  | false
  swimming | "After swimming"        | 4 | 4 | 6  | 3 | 5 | 8  | false
  film     | "The late film"         | 5 | 4 | 7  | 3 | 6 | 9  | false
  wedding  | "The wedding"           | 5 | 4 | 7  | 3 | 6 | 10 | true
  seaside  | "Back from the seaside" | 6 | 5 | 10 | 2 | 6 | 11 | true
}

pub fn Level.number(self) -> Int { Int(self) + 1 }

pub fn Level.numbered(number: Int) -> Level? { Level.all.first_where(it => it.number() == number) }

pub fn Level.next(self) -> Level? { Level.numbered(@number() + 1) }

// On the first night, Teddy does the working out, and shows it on the map.
pub fn Level.has_help(self) -> Bool { self == :grandma }
