// What the page calls things.
import ./rules/grid { Stride }
import ./rules/layout { Piece }

pub fn piece_name(piece: Piece) -> Text {
  match piece {
    :stall(fruit, _) => "{fruit.name} stall"
    :cloth => "shade cloth"
    :tree => "tree"
    :lanterns => "lantern string"
  }
}

pub fn reach_name(reach: Stride) -> Text {
  "{reach / 2}{if reach % 2 == 1 { "½" } else { "" }} squares"
}

pub fn capitalized(text: Str) -> Text { text[..1].upper_ascii() + text[1..] }

expect capitalized(piece_name(:stall(:plum, :west))) == "Plum stall"
