// Checks the estimate of every color's place in Oklab against the bound that the scores rely on.
import colors
import parallel
import /src/mismatch { estimate_oklab, max_color_error }

fn error_of(red: u8, green: u8, blue: u8) -> F64 {
  (lightness, a, b) = colors.rgb(red, green, blue).to_oklab()
  guess = estimate_oklab(red, green, blue)
  ((lightness - guess.0).powi(2) + (a - guess.1).powi(2) + (b - guess.2).powi(2)).sqrt()
}

fn main() -> u8 {
  errors = parallel.filled_by(256, red => {
    var worst = 0.0
    for green in 0..256 {
      for blue in 0..256 { worst = max(worst, error_of(u8(red), u8(green), u8(blue))) }
    }

    worst
  })

  var worst = 0.0
  for error in errors { worst = max(worst, error) }
  Console.print("the worst error is {worst}, and {max_color_error} is allowed")
  if worst <= max_color_error { 0 } else { 1 }
}
