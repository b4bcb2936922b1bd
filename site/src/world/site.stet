// A site is one puzzle: a mountain, the faults that broke it, and what walked there.
import ../rules/fault { Fault }
import ./land { Bedding }

pub type Scenery = canyon | coast | painted | polar

// `age` is in millions of years.
pub table Species | title: Str      | age: Int {
  sauropod        | "Brontosaurus"  | 152
  theropod        | "Tyrannosaurus" | 67
  stegosaur       | "Stegosaurus"   | 150
  ceratopsian     | "Triceratops"   | 68
}

pub data Site {
  name: Text,
  note: Text,
  seed: Int,
  scenery: Scenery,
  species: Species,
  bedding: Bedding = :varied,
  faults: List<Fault>,
}
