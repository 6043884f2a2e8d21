// Each course has its own time of day, and colors to match.
import ../rules/courses { Course }

pub type Sky = fair | rainy | starry

pub data Weather {
  sky: Sky = :fair,
  zenith: Text,
  haze: Text,
  // The sun's or the moon's color, and its place as a share of the sky's width and height.
  sun: Text = "#fff6d0",
  sun_place: (F64, F64),
  cloud: Text = "#ffffff",
  hills: Text,
  far_sea: Text,
  near_sea: Text,
  shallows: Text,
  sand: Text = "#f7e3ad",
  grass: Text = "#8cc96b",
  leaves: Text = "#2f8f5b",
  stone: Text = "#9a9ca8",
  whitewash: Text = "#fffaf0",
  windows: Text = "#35506b",
}

pub fn weather_on(course: Course) -> Weather {
  match course {
    :morning => morning
    :narrows => noon
    :skerries => sunset
    :squall => rain
    :midnight => night
  }
}

const morning = Weather {
  zenith: "#6fbfe8",
  haze: "#fdeed6",
  sun_place: (0.14, 0.62),
  hills: "#a5c9c0",
  far_sea: "#7fd3d4",
  near_sea: "#1688ad",
  shallows: "#86e3d6",
}

const noon = Weather {
  zenith: "#3f9be6",
  haze: "#d9f3fb",
  sun_place: (0.8, 0.36),
  hills: "#8fbfc4",
  far_sea: "#4fb6dd",
  near_sea: "#0f63ae",
  shallows: "#66d6dc",
}

const sunset = Weather {
  zenith: "#6a5aa8",
  haze: "#ffc182",
  sun: "#fff0b8",
  sun_place: (0.68, 0.8),
  cloud: "#ffc9b8",
  hills: "#b9788c",
  far_sea: "#e89a8c",
  near_sea: "#3f4a94",
  shallows: "#c9a5c4",
  sand: "#f6c998",
  grass: "#93a35e",
  leaves: "#3f6650",
  stone: "#85708a",
  whitewash: "#ffe6d2",
}

const rain = Weather {
  sky: :rainy,
  zenith: "#46566b",
  haze: "#b4c3c6",
  sun: "#c3cdcf",
  sun_place: (0.3, 0.55),
  cloud: "#76869a",
  hills: "#84999f",
  far_sea: "#6f9a9f",
  near_sea: "#244f63",
  shallows: "#76aeab",
  sand: "#cfc6a5",
  grass: "#6a9468",
  leaves: "#28584a",
  stone: "#727b88",
  whitewash: "#e4e8e6",
  windows: "#ffd977",
}

const night = Weather {
  sky: :starry,
  zenith: "#0a1033",
  haze: "#35478a",
  sun: "#f2f1dc",
  sun_place: (0.24, 0.5),
  cloud: "#3b4a86",
  hills: "#1f2b5e",
  far_sea: "#2a4486",
  near_sea: "#0c1c45",
  shallows: "#3470a0",
  sand: "#8f97b8",
  grass: "#3f6a78",
  leaves: "#1c4254",
  stone: "#56608a",
  whitewash: "#b9c2e2",
  windows: "#ffd977",
}
