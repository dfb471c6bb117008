// Outlines to start from.
import math { tau }
import ./outline { Bounds, Outline, Point }

pub table Shape | label: Str {
  straight      | "Straight"
  curved        | "Curved"
  island        | "Island"
  corner        | "Corner"
}

// Each corner's place, as fractions of the bed's width and depth.
fn Shape.fractions(self) -> List<(F64, F64)> {
  match self {
    :straight => [(0.0, 0.0), (1.0, 0.0), (1.0, 1.0), (0.0, 1.0)]
    :curved => [
      (0.0, 0.0), (1.0, 0.0), (1.0, 0.62), (0.95, 0.8), (0.84, 0.93), (0.68, 0.99), (0.5, 1.0),
      (0.32, 0.99), (0.16, 0.93), (0.05, 0.8), (0.0, 0.62),
    ]
    :island => List.filled_by(16, i => {
      angle = tau * F64(i) / 16.0
      (0.5 + angle.cos() / 2.0, 0.5 + angle.sin() / 2.0)
    })
    :corner => [
      (0.0, 0.0), (1.0, 0.0), (1.0, 0.42), (0.62, 0.47), (0.42, 0.58), (0.3, 0.76), (0.26, 1.0),
      (0.0, 1.0),
    ]
  }
}

pub fn Shape.filling(self, bounds: Bounds) -> Outline {
  corners = @fractions().map(
    ((across, down)) => Point.nearest(
      F64(bounds.left) + across * F64(bounds.width()),
      F64(bounds.top) + down * F64(bounds.depth()),
    )
  )
  Outline { corners }
}

test "every shape is a sound bed that fills its bounds" {
  bounds = Bounds { left: -50, top: 20, right: 550, bottom: 260 }
  for shape in Shape.all {
    expect shape.filling(bounds).bounds() == bounds
    expect shape.filling(bounds).is_sound()
  }
}
