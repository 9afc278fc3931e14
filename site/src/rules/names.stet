// The shop's mannequins, in the order that they're thrown.
import ./round { stock }

const names: [Str; stock] = [
  "Margot", "Hugo", "Odette", "Felix", "Prudence", "Otto", "Vivian", "Basil",
]

pub fn of(number: Int) -> Str { names[number] }
