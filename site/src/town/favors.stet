// The ways in which the households of the lane help each other.
import ../rules/calendar { Hour }
import ./households { Household }

// The giver pays for a favor at the hour `bought`, and carries it round at the hour `brought`.
pub table Favor | giver: Household | receiver: Household | loaves: Size | bought: Hour
    | brought: Hour {
  supper   | :brandl | :havel  | 3 | 53 | 154
  medicine | :brandl | :tull   | 3 | 37 | 154
  lesson   | :brandl | :gorse  | 1 | 9  | 158
  goose    | :brandl | :sabo   | 4 | 85 | 146
  bread    | :lenz   | :brandl | 3 | 3  | 155
  soup     | :tull   | :brandl | 4 | 8  | 93
  coal     | :gorse  | :brandl | 5 | 5  | 114
  potatoes | :sabo   | :brandl | 3 | 7  | 139
  tea      | :havel  | :brandl | 1 | 1  | 83
  broth    | :tull   | :havel  | 3 | 26 | 148
  rolls    | :lenz   | :havel  | 4 | 30 | 122
  kindling | :gorse  | :sabo   | 3 | 28 | 154
  washing  | :sabo   | :lenz   | 2 | 24 | 146
}

claim every favor: Favor { favor.giver != favor.receiver }

// Nobody is sheltered by a gift that hasn't yet come out of a roof.
claim every favor: Favor { favor.bought <= favor.brought }
