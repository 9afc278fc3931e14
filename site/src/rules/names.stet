// The shop's mannequins, in the order that they come out of stock.

pub table Name | label: Str {
  margot       | "Margot"
  hugo         | "Hugo"
  odette       | "Odette"
  felix        | "Felix"
  prudence     | "Prudence"
  otto         | "Otto"
  vivian       | "Vivian"
  basil        | "Basil"
}

pub fn Name.outfit(self) -> Int { Int(self) }
