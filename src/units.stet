// What an amount measures: francs, liters, francs per liter and so on.

pub table Unit | one: Str | many: Str | other_spellings: Str {
  franc        | "franc"  | "francs"  | "f fcfa cfa xof"
  kilogram     | "kg"     | "kg"      | "kgs kilo kilos kilogram kilograms kilogramme kilogrammes"
  liter        | "liter"  | "liters"  | "l litre litres"
  crate        | "crate"  | "crates"  | "caisse caisses"
}

// `word` has to be in lower case.
pub fn Unit.spelled(word: Str) -> Unit? {
  Unit.all.first_where(
    unit => word == unit.one or word == unit.many or unit.other_spellings.words().has(word)
  )
}

// The power of each unit. Francs per liter has 1 for francs and -1 for liters.
pub data Units { francs: Int = 0, kilograms: Int = 0, liters: Int = 0, crates: Int = 0 }

pub table Units.of(unit: Unit) -> Units {
  :franc    => Units { francs: 1 }
  :kilogram => Units { kilograms: 1 }
  :liter    => Units { liters: 1 }
  :crate    => Units { crates: 1 }
}

pub fn Units.power(self, unit: Unit) -> Int {
  match unit {
    :franc => @francs
    :kilogram => @kilograms
    :liter => @liters
    :crate => @crates
  }
}

pub fn Units.times(self, other: Units) -> Units {
  claim every unit: Unit { result.power(unit) == @power(unit) + other.power(unit) }

  Units {
    francs: @francs + other.francs,
    kilograms: @kilograms + other.kilograms,
    liters: @liters + other.liters,
    crates: @crates + other.crates,
  }
}

pub fn Units.over(self, other: Units) -> Units {
  claim every unit: Unit { result.power(unit) == @power(unit) - other.power(unit) }

  Units {
    francs: @francs - other.francs,
    kilograms: @kilograms - other.kilograms,
    liters: @liters - other.liters,
    crates: @crates - other.crates,
  }
}

pub fn Units.is_plain(self) -> Bool { self == Units {} }

// Whether this is a plain number, one unit, or one unit per another. Anything else, such as crates
// times francs per kg, may arise on the way to an answer but is a mistake as the answer itself.
pub fn Units.makes_sense(self) -> Bool {
  above = Unit.all.sum(unit => max(@power(unit), 0))
  below = Unit.all.sum(unit => max(-@power(unit), 0))
  below <= above <= 1
}

// As in "francs per liter", or "" for a plain number.
pub fn Units.written(self, is_one: Bool = false) -> Text {
  var above = List<Text>(), below = List<Text>()
  for unit in Unit.all {
    power = @power(unit)
    exponent = if power.abs() > 1 { "^{power.abs()}" } else { "" }
    if power > 0 {
      above.push("{if is_one { unit.one } else { unit.many }}{exponent}")
    }

    if power < 0 { below.push(" per {unit.one}{exponent}") }
  }

  (above.join(" × ") + below.join("")).trim()
}
