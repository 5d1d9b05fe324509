// The two fields that an aim is typed in, and what their text stands for.
import ./aim { Aim, fastest, slowest, widest_angle }

// The limits are in thousandths, as an aim's numbers are.
pub table Field | label: Str | unit: Str | low: Int      | high: Int {
  angle         | "Aim"      | "°"       | -widest_angle | widest_angle
  speed         | "Speed"    | "km/s"    | slowest       | fastest
}

pub fn Field.amount(self, aim: Aim) -> F64 {
  match self {
    :angle => aim.degrees()
    :speed => aim.km_per_second()
  }
}

// The nearest aim that has this amount in this field, and is otherwise the same.
pub fn Field.adjusted(self, aim: Aim, amount: F64) -> Aim {
  match self {
    :angle => Aim.near(amount, aim.km_per_second())
    :speed => Aim.near(aim.degrees(), amount)
  }
}

// A comma is a decimal point. A number that's too large for a float is still a number.
pub fn read_number(text: Str) -> F64? {
  plain = text.trim().replace(",", ".")
  plain.parse_float() catch e {
    if e is :malformed { return none }
    if plain.starts_with("-") { -F64.max_value() } else { F64.max_value() }
  }
}

data Draft { text: Text, is_marked: Bool }

// What has been typed. A field that has no draft shows the aim.
pub type Fields { drafts: Map<Field, Draft> }

pub fn Fields.new() -> Fields { Fields { drafts: Map() } }

pub fn Fields.text(self, field: Field, aim: Aim) -> Text {
  @drafts.get(field)?.text else field.amount(aim).to_fixed(3)
}

// The aim that the fields' text stands for, if both hold numbers.
pub fn Fields.aim(self, shown: Aim) -> Aim? {
  Aim.near(try read_number(@text(:angle, shown)), try read_number(@text(:speed, shown)))
}

pub fn Fields.is_marked(self, field: Field) -> Bool { @drafts.get(field)?.is_marked else false }

// Typing marks nothing, since "-" is on its way to being a number. Only a number clears a mark.
pub fn Fields.enter(edit self, field: Field, text: Str) {
  claim every other: Field {
    every aim: Aim {
      @text(other, aim) == if other == field { text } else { (old self).text(other, aim) }
    }
  }

  @drafts[field] = Draft { text, is_marked: @is_marked(field) and read_number(text) is none }
}

// A number gives way to the aim that it set. Anything else stays, and is marked as wrong.
pub fn Fields.finish(edit self, field: Field) {
  claim every other, typed in old @drafts {
    if read_number(typed.text) is none { @drafts.get(other)?.text == typed.text }
  }

  draft = @drafts.get(field) else return
  if read_number(draft.text) is none {
    @drafts[field] = Draft { ..draft, is_marked: true }
  } else {
    _ = @drafts.swap_remove(field)
  }
}
