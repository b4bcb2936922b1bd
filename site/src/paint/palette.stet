// The colors of each scenery. Neighboring beds differ in lightness as well as in hue, so that they
// can be matched without color vision.
import ../world/land { Bed }
import ../world/site { Scenery }

pub data Palette {
  sky: [Str; 3],
  sun: Str,
  ranges: [Str; 3],
  beds: [Str; 8],
  mud: Str,
  granite: Str,
  turf: Str,
  tree: Str,
  has_stars: Bool = false,
}

pub fn palette_of(scenery: Scenery) -> Palette {
  match scenery {
    :canyon => Palette {
      sky: ["#27406b", "#b9788a", "#ffc98b"],
      sun: "#fff1c9",
      ranges: ["#d99a8c", "#b47b84", "#875c74"],
      beds: [
        "#e09a5a", "#6e3330", "#c4583a", "#efc48e", "#54404a", "#a8442f", "#d98248", "#86566a",
      ],
      mud: "#f7e7c4",
      granite: "#3d2b33",
      turf: "#5d7040",
      tree: "#2f4034",
    }
    :coast => Palette {
      sky: ["#24608f", "#74b4d4", "#e2f1ea"],
      sun: "#fffbe8",
      ranges: ["#a9cdd6", "#84b2c0", "#5f93a3"],
      beds: [
        "#d3c6a2", "#3b4853", "#8fa3a3", "#c99a4e", "#4d6670", "#b4b9a6", "#8a6547", "#5c7f86",
      ],
      mud: "#faf0d7",
      granite: "#2a333d",
      turf: "#5f9148",
      tree: "#27523c",
    }
    :painted => Palette {
      sky: ["#2d2457", "#8c5391", "#f7a98c"],
      sun: "#ffe6cf",
      ranges: ["#c9819a", "#9a6490", "#6a4a7e"],
      beds: [
        "#e3b04f", "#4d2f56", "#c6566b", "#66a596", "#35405f", "#e08a62", "#8a4a78", "#b3bd86",
      ],
      mud: "#fbeacb",
      granite: "#2c2340",
      turf: "#46806a",
      tree: "#23364a",
    }
    :polar => Palette {
      sky: ["#070d26", "#173a5c", "#4fa89f"],
      sun: "#e9f4ff",
      ranges: ["#3f8690", "#2e6479", "#204760"],
      beds: [
        "#8fa6c2", "#252c47", "#5a6f9e", "#b8ab9e", "#3b3556", "#6f9ba3", "#8d6579", "#44587c",
      ],
      mud: "#eeeadb",
      granite: "#191d31",
      turf: "#f1f8ff",
      tree: "#0f2233",
      has_stars: true,
    }
  }
}

pub fn Palette.color_of(self, bed: Bed) -> Str {
  match bed.rock {
    :mud => @mud
    :granite => @granite
    else => @beds[bed.tint % @beds.size]
  }
}
