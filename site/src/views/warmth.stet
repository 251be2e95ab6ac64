// The colors of temperatures, which style.css defines.
import ../rules/aging { Celsius }

// The class that gives something the color of a temperature.
pub table warmth(celsius: Celsius) -> Literal {
  0..=3   => "icy"
  4..=9   => "cold"
  10..=17 => "mild"
  18..=24 => "warm"
  else    => "hot"
}
