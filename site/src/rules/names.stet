// The shop's mannequins, in the order that they come out of stock.

pub table Name | label: Str {
  margot       | "Margot"
  hugo         | "Hugo"
  odette       | "Odette"
  felix        | "Felix"
  prudence     | "Prudence"
  otto         | "Otto"
  vivian       | "Vivian"
  basil        | "Basil"
}

pub fn Name.outfit(self) -> Int { Int(self) }

// An older save or link has no names, since its figures came out of stock in order.
pub fn or_in_order(saved: List<Name>?, figures: Size) -> List<Name> {
  saved else Name.all[..min(figures, Name.all.size)]
}
