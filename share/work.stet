// How a kind of work is described. A form shows the message that follows each `where`.

pub table Area | label: Str {
  household    | "Household"
  care         | "Care"
  business     | "Business"
  land         | "Land and buildings"
  organizing   | "Organizing"
}

pub type KindName = Text
  where not it.is_blank() and it.char_count() <= 60, "Enter a name of up to 60 characters."

pub type Remark = Text where it.char_count() <= 300, "Keep this to 300 characters."

pub data KindDetails { name: KindName, area: Area = :household, about: Remark = "" }
