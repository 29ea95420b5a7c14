// A reminder of what a reading means: a dab of the color, or a few words.
import ../rules/field_tests { Reading }

table paint(reading: Reading) -> Literal? {
  :white => "#f4f1e8"
  :gray  => "#8f9396"
  :black => "#262626"
  :green => "#7f9474"
  :buff  => "#d6bc87"
  :red   => "#a9523c"
  else   => none
}

pub view Hint(reading: Reading, ...span) {
  if paint(reading) is some(color) {
    <span class="dab" style.background-color={color}></span>
  } else if not reading.hint.is_empty() {
    <span class="words" ...>{reading.hint}</span>
  }
}
