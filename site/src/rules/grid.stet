// The city is a grid. Its streets run east to west and are lettered, and its avenues run north to
// south and are numbered, so "F7" is the corner of Fir St and 7th Ave.
import json { Json }

const street_names: List<Text> = [
  "Alder", "Birch", "Cedar", "Dogwood", "Elm", "Fir", "Grove", "Hazel", "Ivy", "Juniper", "Kapok",
  "Laurel",
]

pub const street_count = 12
pub const avenue_count = 16

pub type Street = Int where 1 <= it <= street_count
pub type Avenue = Int where 1 <= it <= avenue_count

pub data Corner is Json { street: Street, avenue: Avenue }

pub type Road = street(Street) | avenue(Avenue)
pub Road is Json

// Which of a corner's two roads a pothole is in.
pub type Along = street | avenue
pub Along is Json

pub data Place is Json { corner: Corner, along: Along }

pub fn street_letter(street: Street) -> Text { street_names[street - 1].first_bytes(1) }

pub fn Corner.code(self) -> Text { "{street_letter(@street)}{@avenue}" }

// Reads a grid position such as "F7" or "f 7".
pub fn Corner.parse(text: Str) -> Corner? {
  code = text.trim().upper_ascii()
  letter = try code.bytes.first()
  street = try Street.of(Int(letter) - Int(u8('A')) + 1)
  number = try code.strip_prefix(street_letter(street))
  Corner { street, avenue: try Avenue.of(try number.trim().parse_digits(10)) }
}

// Trucks keep to the roads, so there are no diagonals.
pub fn Corner.blocks_to(self, other: Corner) -> Int {
  claim result >= 0 and (result == 0) == (self == other)

  (@street - other.street).abs() + (@avenue - other.avenue).abs()
}

pub fn Road.title(self) -> Text {
  match self {
    :street(street) => "{street_names[street - 1]} St"
    :avenue(1) => "1st Ave"
    :avenue(2) => "2nd Ave"
    :avenue(3) => "3rd Ave"
    :avenue(avenue) => "{avenue}th Ave"
  }
}

pub fn all_roads() -> List<Road> {
  var roads = List<Road>()
  for street in 1..=street_count { roads.push(:street(street)) }
  for avenue in 1..=avenue_count { roads.push(:avenue(avenue)) }
  roads
}

pub fn Corner.road(self, along: Along) -> Road {
  match along {
    :street => :street(@street)
    :avenue => :avenue(@avenue)
  }
}

pub fn Place.road(self) -> Road {
  claim match result {
    :street(street) => @along == :street and street == @corner.street
    :avenue(avenue) => @along == :avenue and avenue == @corner.avenue
  }

  @corner.road(@along)
}

// The road that the pothole is in comes first, as in "7th Ave at Fir St".
pub fn Place.title(self) -> Text {
  crossing = @corner.road(if @along == :street { :avenue } else { :street })
  "{@road().title()} at {crossing.title()}"
}
