// The small types and layouts that several scenes draw their inputs from.
import random
import ../facts { Period }
import ../samples { period }

pub type Name = base | fix

pub type Month = february | march | april

pub fn Month.written(self) -> Period {
  date = "2026-0{Int(self) + 2}-15"
  period(date, date)
}

pub fn Month.or_earlier(self, other: Month) -> Month {
  if Int(other) < Int(self) { other } else { self }
}

// Returns the same four lines, in any order and divided into passages in any way.
pub fn grouping(seed: u8) -> List<Text> {
  var lines: List<Text> = ["a", "b", "c", "d"], rng = random.new(u64(seed))
  rng.shuffle(edit lines)
  var text = copy lines[0]
  for line in lines[1..] { text.add(["\n", "\n\n"][rng.below(2)] + line) }
  text.split_text("\n\n").map(passage => "{passage}")
}

pub type Regroupings = List<(Name, u8)> where it.size <= 4

// There are few layouts, so that a history comes back to them.
pub fn any_layout(edit rng: random.Rng) -> Text {
  ["a b c", "c b a", "a|b c", "a b|c", "a|b|c"][rng.below(5)]
}

pub type Letter = a | b | c

pub type Letters = List<Letter> where 1 <= it.size <= 3

// Returns the lines in any order, and divided into passages in any way.
pub fn scattered(letters: [Letter], seed: u8) -> List<Text> {
  var lines = letters.map(letter => "{letter.name}"), rng = random.new(u64(seed))
  rng.shuffle(edit lines)
  lines.chunks(1 + rng.below(3)).map(chunk => chunk.join("\n"))
}
