// A pick station or a charger, where robots queue by design. The log doesn't say which squares
// those are, so they're named on the command line.
import ./events { Square }
import ./reading { parse_square }

pub data Station { square: Square }

pub Station is Shown {
  fn text(self) -> Text { "{@square.x},{@square.y}" }
}

pub Station is FromText {
  misfit = "must be X,Y, two whole numbers that fit in 32 bits"

  fn read(text: Str) -> Station? {
    (x, some(y)) = text.cut(',') else return none
    Station { square: (parse_square(x.trim(), y.trim()) catch _ { return none }) }
  }
}
