// Finds a retry loop in a log, stutters in a transcript and a repeat in a gene.
import tandem { Edit, Options, Region }

const log = """
  start
  connect
  send request
  timeout
  wait
  connect
  send request
  timeout
  wait
  connect
  send request
  refused
  wait
  connect
  send request
  timeout
  wait
  connect
  send request
  done
  """

const transcript = "so I I I think we should we should go now"
const gene = "GGATTCCAGTTACAGTTACAGTACAGTTACAGCTTACAGTTACAGTTACAGGGTCA"

fn main() {
  print_regions("Log", tandem.find(log.lines()), ", ")
  print_regions("Transcript", tandem.find(transcript.words().list()), " ")

  // With only four letters, short repeats turn up by chance.
  print_regions("Gene", tandem.find(gene.char_list(), Options { min_score: 20 }), "")
}

fn print_regions<T: Shown>(title: Str, regions: [Region<T>], separator: Str) {
  Console.print(title)
  for region in regions {
    unit = region.unit.map(item => "{item}").join(separator)
    Console.print("  {region.start}..{region.end}: {region.copy_count().to_fixed(1)} x [{unit}]")
    for index, piece in region.copies {
      for step in piece.edits {
        Console.print("    copy {index + 1} {edit_text(step, region.unit)}")
      }
    }
  }
}

fn edit_text<T: Shown>(step: Edit<T>, unit: [T]) -> Text {
  match step.change {
    :substitute(item) => "has {item} for {unit[step.offset]} at {step.position}"
    :insert(item) => "has an extra {item} at {step.position}"
    :delete => "lacks {unit[step.offset]} at {step.position}"
  }
}
