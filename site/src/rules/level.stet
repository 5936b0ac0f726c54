// The eight nights. Up to the fifth, they have larger towns with more streets that look alike, and
// fewer peeks. On the last three she has a nap. Her stars are saved under these names.

pub table Level | title: Str | columns: i8 | rows: i8 | landmarks: Int | peeks: Int | shortest: Int
    | longest: Int | is_cloudy: Bool | has_nap: Bool {
  grandma   | "Home from Grandma’s"        | 4 | 3 | 4  | 3 | 5 | 7  | false | false
  swimming  | "After swimming"             | 4 | 4 | 6  | 3 | 5 | 8  | false | false
  film      | "The late film"              | 5 | 4 | 7  | 3 | 6 | 9  | false | false
  wedding   | "The wedding"                | 5 | 4 | 7  | 3 | 6 | 10 | true  | false
  seaside   | "Back from the seaside"      | 6 | 5 | 10 | 2 | 6 | 11 | true  | false
  fireworks | "After the fireworks"        | 5 | 4 | 7  | 3 | 6 | 11 | false | true
  auntie    | "The long way from Auntie’s" | 5 | 4 | 7  | 3 | 6 | 11 | false | true
  ferry     | "The last ferry"             | 6 | 5 | 10 | 3 | 6 | 11 | true  | true
}

// The instructions count on one peek before the nap, and two in the streets that are never ours.
claim every level: Level { not level.has_nap or level.peeks == 3 }

pub fn Level.number(self) -> Int { Int(self) + 1 }

pub fn Level.numbered(number: Int) -> Level? { Level.all.first_where(it => it.number() == number) }

pub fn Level.next(self) -> Level? { Level.numbered(@number() + 1) }

// On the first night and the first sleepy one, Teddy does the working out, and shows it on the map.
pub fn Level.has_help(self) -> Bool { self is :grandma | :fireworks }
