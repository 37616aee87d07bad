// How often a fish can be told to swim. One that has a period is a lantern fish.
import ./tune { Period }

pub table Habit | label: Str   | period: Period? {
  always        | "Every lap"  | none
  second        | "1 lap in 2" | 2
  third         | "1 lap in 3" | 3
  fourth        | "1 lap in 4" | 4
}
