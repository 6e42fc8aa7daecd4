// Every tower has an address. Its street sets how hard it is, and its number which one it is.
import ./grid { Columns, Floors, Grid }

pub table Street | title: Str         | difficulty: Str | floors: Floors | columns: Columns {
  lantern        | "Lantern Lane"     | "Gentle"        | 4              | 4
  vesper         | "Vesper Street"    | "Moderate"      | 6              | 4
  gloaming       | "Gloaming Avenue"  | "Tricky"        | 7              | 5
  nocturne       | "Nocturne Heights" | "Hard"          | 8              | 6
  owl            | "Owl Court"        | "Fiendish"      | 5              | 5
}

pub fn Street.grid(self) -> Grid { Grid { floors: @floors, columns: @columns } }

pub table Hour | label: Str {
  six          | "6 pm"
  eight        | "8 pm"
  ten          | "10 pm"
  midnight     | "midnight"
}

pub fn Street.hours(self) -> List<Hour> {
  if self is :lantern | :vesper | :owl {
    [:six, :eight, :ten]
  } else {
    [:six, :eight, :ten, :midnight]
  }
}

pub type HouseNumber = Int where 1 <= it <= 9999

pub data Address { street: Street = :lantern, number: HouseNumber = 1 }

pub fn Address.title(self) -> Text { "{@number} {@street.title}" }

// How an address is written in a link, such as "3-vesper".
pub fn Address.slug(self) -> Text { "{@number}-{@street.name}" }

pub fn Address.parse(slug: Str) -> Address? {
  (digits, some(name)) = slug.cut('-') else return none
  Address { street: try Street.from_name(name), number: try HouseNumber.of(try digits.to_int()) }
}

pub proof fn slug_reads_back(address: Address) { claim Address.parse(address.slug()) == address }

pub fn Address.seed(self) -> Int { Int(@street) * 10_000 + @number }

expect Address.parse("3-vesper")?.title() == "3 Vesper Street"
expect ["", "3", "0-vesper", "10000-vesper", "3-mars"].all(it => Address.parse(it) is none)

test "an address can be read back from its slug" (address: Address) {
  expect Address.parse(address.slug()) == address
}
