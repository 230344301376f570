// Keeps the side view's labels from printing over one another.
import ./layout { Point, height, width }

pub type Anchor = start | middle | end

// `x` and `y` are measured from `origin`, which is the center of the thing that it names.
pub data Label { words: Text, size: F64, origin: Point, x: F64, y: F64, anchor: Anchor = :middle }

data Bounds { left: F64, top: F64, right: F64, bottom: F64 }

// Each label that can be moved lists its places, with the usual one first. It gets the first that's
// free of the fixed labels and the earlier ones, or is left out.
pub fn arrange(fixed: [Label], movable: [List<Label>]) -> List<Label?> {
  var taken = fixed.map(bounds_of), arranged = List<Label?>()
  for places in movable {
    chosen = places.first_where(label => {
      bounds = bounds_of(label)
      (label == places[0] or bounds.is_in_picture()) and not taken.any(other => other.meets(bounds))
    })

    if chosen is some(label) { taken.push(bounds_of(label)) }
    arranged.push(chosen)
  }

  arranged
}

fn Bounds.meets(self, other: Bounds) -> Bool {
  @left < other.right and other.left < @right and @top < other.bottom and other.top < @bottom
}

fn Bounds.is_in_picture(self) -> Bool {
  @left >= 0.0 and @top >= 0.0 and @right <= width and @bottom <= height
}

fn bounds_of(label: Label) -> Bounds {
  var length = 0.0
  for letter in label.words.chars { length += ems(letter) * label.size }

  (x, y) = (label.origin.x + label.x, label.origin.y + label.y)
  left = match label.anchor {
    :start => x
    :middle => x - length / 2.0
    :end => x - length
  }

  Bounds { left, top: y - label.size, right: left + length, bottom: y + label.size * 0.3 }
}

// A label can't be measured until it's drawn, so these widths allow for a wide font.
fn ems(letter: Char) -> F64 {
  match letter {
    ' ' | 'f' | 'i' | 'j' | 'l' | 'r' | 't' | 'I' | ',' | '.' | '·' => 0.42
    'm' | 'w' | 'M' | 'W' | '%' | '@' => 1.0
    'a'..='z' | '0'..='9' => 0.66
    '!'..='~' | '−' => 0.84
    else => 1.25
  }
}
