// What each favor in the basket looks like. They all fly alike.

pub type Shape = heart | star | fish | bird | daisy | mitten

pub table Cloth | color: Str {
  red           | "#e8384f"
  yellow        | "#ffc531"
  teal          | "#14b3a3"
  violet        | "#8f6be8"
  pink          | "#ff86b8"
}

// Six shapes and five cloths go round together, so the first thirty favors are all different.
pub fn shape(favor: Int) -> Shape { Shape.all[favor % Shape.all.size] }
pub fn cloth(favor: Int) -> Cloth { Cloth.all[favor % Cloth.all.size] }
pub fn name(favor: Int) -> Text { "{cloth(favor).name} {shape(favor).name}" }

expect name(0) == "red heart" and name(7) == "teal star"
expect Set.of(List.filled_by(30, name)).size == 30
