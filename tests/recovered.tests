// A clear repeat is found with its own unit, whatever that unit is made of.
import tandem { Options }
import ./checks { found }

// Each unit is close to a repeat of "GA" or "AC", which scores much less.
test "a unit that's repetitive inside isn't lost" {
  gene = "GATACATAGATAGA GATACATAGNTAGA GATACATAGATAGA GANACATAGATAGA GATACATAGATAGA"
  expect found(gene.replace(" ", ""), Options { min_score: 20 }) == ["0..70 GATACATAGATAGA"]
}

test "nor is it reported as the repeat inside it" {
  unit = "ACACACACACACGCACACGCA"
  expect found(unit + unit.replace("ACGCACACGCA", "ACGCACACGNA") + unit + unit) == ["0..84 {unit}"]
}

test "nor is an exact repeat cut down to a run inside it" {
  options = Options { max_error_percent: 10, min_score: 20 }
  expect found("cabccccccccccc".repeat(5), options) == ["0..70 cabccccccccccc"]
}
