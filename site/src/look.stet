// The names, colors and little pictures that the canvas and the markup share.
import ./rules/goods { Good }
import ./rules/traders { Trader }

pub const stall_names: List<Text> = ["Fox", "Ibis", "Camel", "Owl", "Gecko"]
pub const market_names: List<Text> = ["The Dawn Market", "The Dusk Market", "The Moon Market"]

pub table cloth(trader: Trader) -> Literal {
  :you    => "#3fd6c0"
  :nadira => "#c23445"
  :basim  => "#3560bd"
  :zuri   => "#8a3f9c"
}

// The color of writing on a trader's cloth.
pub fn ink(trader: Trader) -> Literal {
  if trader == :you { "#0b2f2c" } else { "#fff6e6" }
}

// One flat shape of a picture, as an SVG path in a square of 24.
pub data Shape { color: Literal, path: Literal }

pub fn shapes(good: Good) -> List<Shape> {
  match good {
    :spice => [
      Shape { color: "#f2622e", path: "M4 15C8 11 10 3 12 2c2 1 4 9 8 13z" },
      Shape { color: "#ff9450", path: "M4 15C8 11 10 3 12 2c0 5-1 9-3 13z" },
      Shape { color: "#d9b48a", path: "M2 14h20c0 5-4 8-10 8S2 19 2 14z" },
    ]
    :silk => [
      Shape { color: "#f06fae", path: "M5 7h15c-1 5 1 9 0 15-3-3-5 1-8-1s-5 1-8 0c2-5 0-9 1-14z" },
      Shape { color: "#c9458a", path: "M10 8h2c-1 4 1 8 0 13l-2-1c1-4-1-8 0-12z" },
      Shape { color: "#ffb3d6", path: "M5 2h14a3 3 0 0 1 0 7H5a3 3 0 0 1 0-7z" },
    ]
    :lamp => [
      Shape { color: "#d9971e", path: "M9 12c0-3 2-4 3-4V6h2v2c2 0 3 1 3 4z" },
      Shape {
        color: "#ffcf45",
        path: "M0 9c4 0 4 3 8 2h9c2-3 7-2 7 1s-4 5-6 5l-3 2 2 3H8l2-3C4 18 4 13 0 9z",
      },
      Shape { color: "#fff3c4", path: "M2 8C-1 6 2 3 3 1c1 3 2 6-1 7z" },
    ]
    :jar => [
      Shape {
        color: "#5aa9f0",
        path: "M8 1h8v2l-1 1v3c5 2 6 5 5 9-1 3-3 5-5 7H9c-2-2-4-4-5-7-1-4 0-7 5-9V4L8 3z",
      },
      Shape { color: "#eaf5ff", path: "M4 12l4-1 4 2 4-2 4 1v3l-4-1-4 2-4-2-4 1z" },
    ]
    :gem => [
      Shape { color: "#36b860", path: "M7 3h10l6 7-11 13L1 10z" },
      Shape { color: "#9af0a8", path: "M7 3l1 7H1zM17 3l-1 7h7zM8 10h8l-4 13z" },
    ]
  }
}
