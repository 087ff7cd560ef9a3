// The names, colors and little pictures that the canvas and the markup share.
import ./rules/goods { Good }
import ./rules/seats { Role }
import ./rules/traders { Trader }

pub const stall_names: List<Text> = ["Fox", "Ibis", "Camel", "Owl", "Gecko"]
pub const market_names: List<Text> = ["The Dawn Market", "The Dusk Market", "The Moon Market"]

pub table cloth(trader: Trader) -> Literal {
  :you    => "#3fd6c0"
  :nadira => "#c23445"
  :basim  => "#3560bd"
  :zuri   => "#8a3f9c"
}

// The color of writing on a trader's cloth.
pub fn ink(trader: Trader) -> Literal {
  if trader == :you { "#0b2f2c" } else { "#fff6e6" }
}

// One flat shape of a picture, as an SVG path in a square of 24.
pub data Shape { color: Literal, path: Literal }

pub fn shapes(good: Good) -> List<Shape> {
  match good {
    :spice => [
      Shape { color: "#f2622e", path: "M4 15C8 11 10 3 12 2c2 1 4 9 8 13z" },
      Shape { color: "#ff9450", path: "M4 15C8 11 10 3 12 2c0 5-1 9-3 13z" },
      Shape { color: "#d9b48a", path: "M2 14h20c0 5-4 8-10 8S2 19 2 14z" },
    ]
    :silk => [
      Shape { color: "#f06fae", path: "M5 7h15c-1 5 1 9 0 15-3-3-5 1-8-1s-5 1-8 0c2-5 0-9 1-14z" },
      Shape { color: "#c9458a", path: "M10 8h2c-1 4 1 8 0 13l-2-1c1-4-1-8 0-12z" },
      Shape { color: "#ffb3d6", path: "M5 2h14a3 3 0 0 1 0 7H5a3 3 0 0 1 0-7z" },
    ]
    :lamp => [
      Shape { color: "#d9971e", path: "M9 12c0-3 2-4 3-4V6h2v2c2 0 3 1 3 4z" },
      Shape {
        color: "#ffcf45",
        path: "M0 9c4 0 4 3 8 2h9c2-3 7-2 7 1s-4 5-6 5l-3 2 2 3H8l2-3C4 18 4 13 0 9z",
      },
      Shape { color: "#fff3c4", path: "M2 8C-1 6 2 3 3 1c1 3 2 6-1 7z" },
    ]
    :jar => [
      Shape {
        color: "#5aa9f0",
        path: "M8 1h8v2l-1 1v3c5 2 6 5 5 9-1 3-3 5-5 7H9c-2-2-4-4-5-7-1-4 0-7 5-9V4L8 3z",
      },
      Shape { color: "#eaf5ff", path: "M4 12l4-1 4 2 4-2 4 1v3l-4-1-4 2-4-2-4 1z" },
    ]
    :gem => [
      Shape { color: "#36b860", path: "M7 3h10l6 7-11 13L1 10z" },
      Shape { color: "#9af0a8", path: "M7 3l1 7H1zM17 3l-1 7h7zM8 10h8l-4 13z" },
    ]
  }
}

pub table epithet(trader: Trader, role: Role) -> Str {
  _       | :shrewd => "the shrewd"
  :nadira | :rival  => "the bold"
  :basim  | :rival  => "the patient"
  :zuri   | :rival  => "the sly"
  _       | _       => "the newcomer"
}

// A trader stands on the origin, and is about 50 high.
pub fn figure(trader: Trader) -> List<Shape> {
  [
    Shape { color: cloth(trader), path: "M-12 0c1-14 2-26 7-30H5c5 4 6 16 7 30q-12 3-24 0z" },
    Shape { color: "#00000030", path: "M4-30h1c5 4 6 16 7 30L5 1c1-10 1-22-1-31z" },
    Shape { color: "#fbecd0", path: "M-10-18q10 3 20 0l.5 3.5q-10.5 3-21 0z" },
    Shape { color: skin(trader), path: "M-7.5-35a7.5 7.5 0 1 0 15 0a7.5 7.5 0 1 0-15 0" },
    Shape {
      color: "#24130f",
      path: "M-4-35a1 1 0 1 0 2 0a1 1 0 1 0-2 0M2-35a1 1 0 1 0 2 0a1 1 0 1 0-2 0",
    },
  ][..] + headwear(trader)
}

table skin(trader: Trader) -> Literal {
  :you    => "#d9a066"
  :nadira => "#e3b083"
  :basim  => "#bd8555"
  :zuri   => "#8f5a3a"
}

fn headwear(trader: Trader) -> List<Shape> {
  match trader {
    :you => [
      Shape { color: "#1fa593", path: "M-8-33q8 2 16 0l1 6q-9 5-18 0z" },
      Shape { color: "#3fd6c0", path: "M-8.5-36c-2-14 19-14 17 0q-8.5-4-17 0z" },
    ]
    :nadira => [
      Shape { color: "#e04a58", path: "M-10-26c-4-27 24-27 20 0l-5-2c5-15-15-15-10 0z" },
      Shape { color: "#ffcf45", path: "M-7-39q7-5 14 0v1.5q-7-4-14 0zM0-41l1.5 2L0-37l-1.5-2z" },
    ]
    :basim => [
      Shape { color: "#e6e0da", path: "M-7.5-34q3 3 7.5 1q4.5 2 7.5-1Q7-25 0-21q-7-4-7.5-13z" },
      Shape { color: "#fbf4e6", path: "M-8-36c-9-17 25-17 16 0L0-39z" },
      Shape { color: "#3560bd", path: "M0-45l2.5 3L0-39l-2.5-3z" },
    ]
    :zuri => [
      Shape { color: "#b863cc", path: "M-8-36l-3-11q6-7 12-3q5-3 10 1L8-36q-8-5-16 0z" },
      Shape {
        color: "#ffcf45",
        path: "M-9.5-42L10-46l-.5 2L-9-40zM-8-33l2 3-2 3-2-3zM8-33l2 3-2 3-2-3z",
      },
    ]
  }
}
