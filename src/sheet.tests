import tasks
import ./sample_tables { complaint, joined, partly_quoted_table, saved_in_reverse }

// The table as it's saved with each of its numbers halved, and its rows in the opposite order.
fn halved(text: Str) -> Text {
  sheet = Sheet.parse(text)
  saved_in_reverse(sheet.with_values(sheet.values.map(row => row.map(value => value / 2.0))))
}

test halved {
  "gene,a,b\n007,1.50, 4\n\"x,y\",-1E3,0\n"  => "gene,a,b\n\"x,y\",-500,0\n007,0.75,2\n"
  "\u{feff}gene;a\r\nTNF-α;1\r\n;2\r\n"      => "\u{feff}gene;a\n;1\nTNF-α;0.5\n"
  "\"a\"\t\"b\"\n\"x\"\t2\t4\n\"y\"\t6\t8\n" => "\"a\"\t\"b\"\n\"y\"\t3\t4\n\"x\"\t1\t2\n"
  "\"a\"\n\"x\"\t2\nsubunit B\"\t4\n"        => "\"a\"\nsubunit B\"\t2\n\"x\"\t1\n"
}

test "with other numbers, the names keep their quotes and the numbers get none" (seed: u32) {
  separator = each(",", ";", "|", "\t")
  var table = partly_quoted_table(separator, seed)
  text = "\u{feff}" + joined(table, separator)

  for edit row in table[1..] {
    for edit cell in row[1..] {
      value = cell.replace(`"`, "").trim().to_float() else panic("it's a number")
      cell = "{value / 2.0}"
    }
  }

  table[1..].reverse()
  expect halved(text) == "\u{feff}" + joined(table, separator)
}

test "damaged input doesn't hang or panic" (position: u16, new_byte: u8?) {
  var input = copy "gene,a,b\r\n\"x,\"\"y\",1.5,-2e3\nz,0,7\n".bytes
  index = Int(position) % input.size
  if new_byte is some(byte) { input[index] = byte } else { input.truncate(index) }
  _ = tasks.isolated(
    limits: tasks.Limits { cpu: :total(1s), memory: 1 << 28 },
    () => complaint(input.utf8_lossy()).size,
  )
}
