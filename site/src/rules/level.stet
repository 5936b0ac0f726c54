// The eight nights. Up to the fifth, they have larger towns with more streets that look alike, and
// fewer peeks. On the last three she has a nap. Her stars are saved under these names.

pub table Level | title: Str | columns: i8 | rows: i8 | landmarks: Int | peeks: Int
    | is_cloudy: Bool | length: Length {
  grandma   | "Home from Grandma’s"        | 4 | 3 | 4  | 3 | false | :streets(5, 7)
  swimming  | "After swimming"             | 4 | 4 | 6  | 3 | false | :streets(5, 8)
  film      | "The late film"              | 5 | 4 | 7  | 3 | false | :streets(6, 9)
  wedding   | "The wedding"                | 5 | 4 | 7  | 3 | true  | :streets(6, 10)
  seaside   | "Back from the seaside"      | 6 | 5 | 10 | 2 | true  | :streets(6, 11)
  fireworks | "After the fireworks"        | 5 | 4 | 7  | 3 | false | :set_by_nap
  auntie    | "The long way from Auntie’s" | 5 | 4 | 7  | 3 | false | :set_by_nap
  ferry     | "The last ferry"             | 6 | 5 | 10 | 3 | true  | :set_by_nap
}

// How many streets a ride may have. A sleepy one gets its length from the counts in nap.stet.
pub type Length = streets(shortest: Int, longest: Int) | set_by_nap

pub fn Level.has_nap(self) -> Bool { @length == :set_by_nap }

// The instructions count on one peek before the nap, and two in the streets that are never ours.
claim every level: Level { not level.has_nap() or level.peeks == 3 }

pub fn Level.number(self) -> Int { Int(self) + 1 }

pub fn Level.numbered(number: Int) -> Level? { Level.all.first_where(it => it.number() == number) }

pub fn Level.next(self) -> Level? { Level.numbered(@number() + 1) }

// On the first night and the first sleepy one, Teddy does the working out, and shows it on the map.
pub fn Level.has_help(self) -> Bool { self is :grandma | :fireworks }
