// A site is one puzzle: a mountain, the faults that broke it, and what walked there.
import ../rules/fault { Fault }
import ./land { Bedding }

pub type Scenery = canyon | coast | painted | polar

pub table Species | title: Str {
  sauropod        | "Brontosaurus"
  theropod        | "Tyrannosaurus"
  stegosaur       | "Stegosaurus"
  ceratopsian     | "Triceratops"
}

pub data Site {
  name: Text,
  note: Text,
  seed: Int,
  scenery: Scenery,
  species: Species,
  bedding: Bedding = :varied,
  faults: List<Fault>,
}
