// Reads the causes of collisions back from a report.

// The number at the start of a text.
fn line_number(text: Str) -> Int {
  text[..text.skip(0, ascii_set("0123456789"))].to_int() else panic("{text} has no line number")
}

// Reads a report as a person would, by looking up each "as above". Returns the lines of each
// collision's causes, followed by its own.
pub fn read_chains(report: Str) -> List<List<Int>> {
  var chains = List<List<Int>>(), chain_by_line = Map<Int, List<Int>>()
  for paragraph in report.split_text("\n\n") {
    heading = paragraph.strip_prefix("Collision at line ") else continue
    var chain = List<Int>()
    causes = paragraph.lines().filter_map(line => line.strip_prefix("    line "))
    for entry in causes + [heading.lines()[0]] {
      line = line_number(entry)
      if entry.ends_with("as above") {
        chain += chain_by_line.get(line) else panic("line {line} isn't above")
      } else {
        if chain_by_line.has(line) { panic("line {line} is spelled out twice") }
        chain.push(line)
        chain_by_line[line] = chain
      }
    }

    chains.push(chain)
  }

  chains
}
