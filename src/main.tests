// These tests run the real main on a simulated machine.
import glue
import shlex
import server/scenarios {
  CommandResult, check_all_or_nothing, check_concurrent, read_file, run_command, write_file,
}
import ./old_module { OldModule }
import ./tree { Join }

// The old module orders these by their averages, as a, b, c and d, though it's a that is nearest c.
const genes = "gene,early,late\nd,16,0\nb,-3,4.0\nc,12,0\na,0,0\n"

fn with_table(text: Str, scene: fn()) {
  scenarios.run(main, autostart: false, files: [("genes.csv", text.bytes)], scene)
}

// What's printed: these lines, and then the two scores.
fn summary(first_lines: Str, old_score: Str, new_score: Str) -> CommandResult {
  stdout = """
    {first_lines}
    Clustering: average linkage of Euclidean distances
    Score: sum of the Euclidean distances between neighboring rows
    Old score, with branches ordered by average value: {old_score}
    New score, with optimal leaf ordering: {new_score}

    """
  CommandResult { stdout }
}

fn genes_summary() -> CommandResult { summary("Rows: 4", "24.524175", "21") }

fn refusal(message: Str) -> CommandResult {
  CommandResult { exit_code: 1, stderr: "heatorder: {message}\n" }
}

// The text of each of the command's files that's in the folder out.
fn saved_files() -> List<Text> {
  names = ["table.csv", "table.tsv", "compared.csv", "compared.tsv", "tree.csv", "scores.txt"]
  names.filter_map(name => read_file("out/{name}"))
}

test "the table, its tree and both scores are saved" with scenarios {
  with_table(genes, () => {
    expect run_command("genes.csv out") == genes_summary()
    expect read_file("out/scores.txt") == genes_summary().stdout
    expect read_file("out/table.csv") == "gene,early,late\nb,-3,4.0\na,0,0\nc,12,0\nd,16,0\n"
    expect read_file("out/compared.csv") is none
    expect read_file("out/tree.csv") == """
      first_row,last_row,height,upper_position,upper_height,lower_position,lower_height
      3,4,4,3,0,4,0
      1,2,5,1,0,2,0
      1,4,15.735165633801905,1.5,5,3.5,4

      """
  })
}

test "a table with tabs keeps them" with scenarios {
  with_table("gene\tlevel\na\t1\n", () => {
    expect run_command("genes.csv out").exit_code == 0
    expect read_file("out/table.tsv") == "gene\tlevel\na\t1\n"
  })
}

test "R's header, with no cell above the labels, is read and saved" with scenarios {
  with_table("\"early\"\t\"late\"\n\"d\"\t16\t0\n\"b\"\t-3\t4\n\"c\"\t12\t0\n\"a\"\t0\t0\n", () => {
    expect run_command("genes.csv out") == genes_summary()
    expect read_file("out/table.tsv")
      == "\"early\"\t\"late\"\n\"b\"\t-3\t4\n\"a\"\t0\t0\n\"c\"\t12\t0\n\"d\"\t16\t0\n"
    expect run_command("out/table.tsv again") == genes_summary()
  })
}

test "a table with stray quotes is saved as it was written" with scenarios {
  header = "gene\tearly\tlate"
  d = "subunit B\"\t16\t0"
  b = "\"novel\" kinase\t-3\t4.0"
  c = "aminoglycoside 3\"-adenylyltransferase\t12\t0"
  a = "\"open\t0\t0"
  with_table("{header}\r\n{d}\r\n{b}\r\n\r\n{c}\r\n{a}\r\n", () => {
    expect run_command("genes.csv out") == genes_summary()
    expect read_file("out/table.tsv") == "{header}\n{b}\n{a}\n{c}\n{d}\n"
  })
}

test "quotes that settle a table's separator are saved, so it's accepted again" with scenarios {
  text = "\"symbol|id\",level\n\"TP53|7157\",1\n\"MYC|4609\",5\n"
  with_table(text, () => {
    expect run_command("genes.csv out") == summary("Rows: 2", "4", "4")
    expect run_command("out/table.csv again") == summary("Rows: 2", "4", "4")
    expect read_file("out/table.csv") == text
  })
}

const counts = "gene,early,late\nd,65535,0\nb,-0,15\nc,4095,0\na,3,1\n"

test "--log2 compares logarithms, and saves them beside the table's own cells" with scenarios {
  with_table(counts, () => {
    printed = summary("Rows: 4\nValues: log2(x + 1)", "20.254662", "17.655427")
    expect run_command("genes.csv out --log2") == printed
    expect read_file("out/scores.txt") == printed.stdout
    expect read_file("out/table.csv") == "gene,early,late\nb,-0,15\na,3,1\nc,4095,0\nd,65535,0\n"
    expect read_file("out/compared.csv") == "gene,early,late\nb,0,4\na,2,1\nc,12,0\nd,16,0\n"

    expect run_command("out/compared.csv again") == summary("Rows: 4", "20.254662", "17.655427")

    // The rows are in the input's order, on which a height's last digit can depend.
    write_file("logs.csv", "gene,early,late\nd,16,0\nb,0,4\nc,12,0\na,2,1\n")
    expect run_command("logs.csv by_hand").exit_code == 0
    expect read_file("by_hand/tree.csv") == read_file("out/tree.csv")
  })
}

test "--log2 refuses a negative value, and nothing is saved" with scenarios {
  with_table("gene,early,late\na,1,2\nb,3,-0.5\nc,NA,4\n", () => {
    expect run_command("genes.csv out --log2")
      == refusal("genes.csv: line 3, column 3: -0.5 is negative, which --log2 doesn't allow")
    expect saved_files().is_empty()
  })
}

const scaled = "Values: z-scores within each row"

test "--scale compares shapes, and the saved table keeps its levels" with scenarios {
  rows = "a,1000,2000,3000\nb,900,500,600\nc,1,3,4\nd,30,20,10\ne,7,9,4\n"
  with_table("gene,t0,t1,t2\n{rows}", () => {
    printed = summary("Rows: 5\n{scaled}\nFlat rows: 0", "5.3087614", "4.9914643")
    expect run_command("genes.csv out --scale") == printed
    expect read_file("out/scores.txt") == printed.stdout
    expect run_command("out/table.csv again") == summary("Rows: 5", "4022.2324", "4022.2324")
  })
}

test "--scale takes tiny, huge and close values" with scenarios {
  close = "close,9007199254740990,9007199254740990,9007199254740991"
  with_table("gene,t0,t1,t2\ntiny,1e-200,2e-200,3e-200\nhuge,1e100,0,-1e100\n{close}\n", () => {
    expect run_command("genes.csv out --scale")
      == summary("Rows: 3\n{scaled}\nFlat rows: 0", "3.5604779", "3.4641016")
  })
}

test "with both options the logarithm comes first, whichever is typed first" with scenarios {
  rows = "subunit B\"\t0\t3\t15\noff\t0\t0\t0\nx\t255\t1023\t2047\nsteady\t0.1\t0.1\t0.1\n"
  with_table("t0\tt1\tt2\n{rows}y\t0\t1\t4095\n", () => {
    lines = "Rows: 5\nValues: log2(x + 1), then z-scores within each row\nFlat rows: 2"
    expect run_command(each("genes.csv out --scale --log2", "--log2 --scale genes.csv out"))
      == summary(lines, "2.3115682", "2.3115682")

    compared = read_file("out/compared.tsv") else ""
    expect compared.starts_with("t0\tt1\tt2\noff\t0\t0\t0\nsteady\t0\t0\t0\n")
    expect compared.contains("\nsubunit B\"\t-1\t0\t1\n")
  })
}

test "a table's only row may be flat" with scenarios {
  with_table("gene,t0,t1\nonly,7,7\n", () => {
    lines = "Rows: 1\nValues: log2(x + 1), then z-scores within each row\nFlat rows: 1"
    expect run_command("genes.csv out --log2 --scale") == summary(lines, "0", "0")
  })
}

test "the old order goes by the averages after any logarithm, but before scaling" with scenarios {
  with_table("gene,a,b,c\neven,20,30,40\npeak,1000,0,0\n", () => {
    expect run_command("genes.csv values --scale").exit_code == 0
    expect read_file("values/table.csv") == "gene,a,b,c\neven,20,30,40\npeak,1000,0,0\n"
    expect run_command("genes.csv logs --scale --log2").exit_code == 0
    expect read_file("logs/table.csv") == "gene,a,b,c\npeak,1000,0,0\neven,20,30,40\n"
  })
}

test "--scale refuses a table with one column of measurements" with scenarios {
  with_table("gene,level\na,1\nb,2\n", () => {
    expect run_command("genes.csv out --scale") == refusal(
      "genes.csv: --scale needs at least two columns of measurements, but there's only one"
    )
    expect saved_files().is_empty()
  })
}

test "--top puts the named row first, in the table and in the tree" with scenarios {
  with_table("gene,t0,t1\nd,16,0\nb,-3,4\nc,12,0\na,0,0\n", () => {
    printed = summary("Rows: 4\nTop row: d", "24.524175", "21")
    expect run_command("genes.csv out --top d") == printed
    expect read_file("out/scores.txt") == printed.stdout
    expect read_file("out/table.csv") == "gene,t0,t1\nd,16,0\nc,12,0\na,0,0\nb,-3,4\n"
    expect read_file("out/tree.csv") == """
      first_row,last_row,height,upper_position,upper_height,lower_position,lower_height
      1,2,4,1,0,2,0
      3,4,5,3,0,4,0
      1,4,15.735165633801905,1.5,4,3.5,5

      """
  })
}

// Seven genes, of which the first, the sixth and the last have these labels.
fn seven_genes(first: Str = "TP53", sixth: Str = "KRAS", last: Str = "BRCA1") -> Text {
  "gene,t0,t1\n{first},0,10\nMDM2,1,5\nMYC,5,2\nEGFR,11,0\nACTB,2,21\n{sixth},23,3\n{last},19,8\n"
}

test "--top takes the best order that begins with the row, and keeps the old score" with scenarios {
  with_table(seven_genes(), () => {
    expect run_command("genes.csv out --top TP53")
      == summary("Rows: 7\nTop row: TP53", "86.209127", "67.074953")
  })
}

test "--top goes with the other options, and other labels may repeat" with scenarios {
  rows = "x,1,7,31\nx,100,300,2000\n\"HLA-A, short\",63,15,1\nHLA-A,900,800,90\n"
  with_table("gene,t0,t1,t2\n{rows}y,3,40,7\nz,10,500,200\n", () => {
    values = "Values: log2(x + 1), then z-scores within each row"
    expect run_command("genes.csv out --log2 --scale --top HLA-A")
      == summary("Rows: 6\n{values}\nFlat rows: 0\nTop row: HLA-A", "5.3277273", "4.6708694")
    for name in ["table", "compared"] {
      expect (read_file("out/{name}.csv") else "").starts_with("gene,t0,t1,t2\nHLA-A,")
    }
  })
}

test "--top names a whole label, without CSV's quotes" with scenarios {
  with_table(seven_genes("\"TP53, isoform a\"", "TP53"), () => {
    expect run_command("--top 'TP53, isoform a' genes.csv out")
      == summary("Rows: 7\nTop row: TP53, isoform a", "86.209127", "67.074953")
  })
}

test "whatever follows --top is the label, and it's shown on one line" with scenarios {
  (label, shown) = each(
    ("", ""),
    ("---", "---"),
    ("--log2", "--log2"),
    (" TNF-α\t", " TNF-α\t"),
    ("\u{10feff}", "\u{10feff}"),  // In an argument, this is how a stray byte is escaped.
    ("a\r\nb", `a\r\nb`),
  )
  with_table(seven_genes("\"{label}\""), () => {
    // The simulated machine takes its arguments already escaped.
    expect run_command("genes.csv out --top '{system.decode_file_name(label)}'")
      == summary("Rows: 7\nTop row: {shown}", "86.209127", "67.074953")
  })
}

test "--top with nothing after it is a wrong command line, and of two the last counts"
    with scenarios {
  with_table(genes, () => {
    refused = run_command("genes.csv out --top")
    expect refused.exit_code == 2 and refused.stdout == ""
    expect saved_files().is_empty()
    expect run_command("genes.csv out --top b --top d")
      == summary("Rows: 4\nTop row: d", "24.524175", "21")
  })
}

test "a label that no row has is refused before the clustering" with scenarios {
  with_table(seven_genes(), () => {
    label = each("tp53", "gene")
    expect run_command("genes.csv out --top {label}")
      == refusal("genes.csv: no row has the label \"{label}\"")
    expect OldModule.cluster_and_order never called
    expect run_command("genes.csv out --top BRCA1")
      == summary("Rows: 7\nTop row: BRCA1", "86.209127", "46.376356")
  })
}

test "a label that a plain table has in quotes is refused, with the label to give" with scenarios {
  with_table("\"x\"\n\"TP53\"\t1\n\"subunit B\\\"\"\t4\n", () => {
    expect run_command("genes.csv out --top TP53") == refusal(
      "genes.csv: no row has the label \"TP53\". This table's quotes are part of its labels, "
        + "so give \"TP53\" with its quotes, as in --top '\"TP53\"'"
    )
    expect saved_files().is_empty()
    expect run_command("genes.csv out --top '\"TP53\"'")
      == summary("Rows: 2\nTop row: \"TP53\"", "3", "3")
  })
}

test "the --top that a refusal shows is accepted, whatever the label holds" with scenarios {
  first = each("", "5'UTR", "$a b", `B\"`, "TNF-α")
  label = first + each("", "-1", "\"", " ")
  with_table("\"x\"\n\"{label}\"\t1\n5\" to 3\" end\t4\n", () => {
    refused = run_command(shlex.join(["genes.csv", "out", "--top", label]))
    (_, shown) = refused.stderr.trim().cut_text(", as in ")
    expect refused.exit_code == 1 and shown is not none
    expect run_command("genes.csv out {shown else ""}")
      == summary("Rows: 2\nTop row: \"{label}\"", "3", "3")
  })
}

test "quotes aren't mentioned unless a plain table has the whole label in them" with scenarios {
  text = each(
    "\"TP53\"\n\"MYC\"\t1\nB\"\t4\n",
    "x\n\"TP53\" kinase\t1\n\"TP53\t4\n",
    "gene\tx\n\"\"\"TP53\"\"\"\t1\n",
  )
  with_table(text, () => {
    expect run_command("genes.csv out --top TP53")
      == refusal("genes.csv: no row has the label \"TP53\"")
  })
}

test "a label that two rows have is refused before the clustering" with scenarios {
  with_table(seven_genes(last: "MYC"), () => {
    expect run_command("genes.csv out --top MYC")
      == refusal("genes.csv: more than one row has the label \"MYC\"")
    expect OldModule.cluster_and_order never called
    expect saved_files().is_empty()
  })
}

test "a mistake in the table is reported before a missing label" with scenarios {
  with_table("gene,t0,t1\nMYC,1,2\nEGFR,NA,3\n", () => {
    expect run_command("genes.csv out --top TP53")
      == refusal("genes.csv: line 3, column 2: expected a number, but found \"NA\"")
  })
}

test "--top is refused if it would score worse than the old order, however little" with scenarios {
  (far, best, limit) =
    each(("c,8\nd,10", "12", "10"), ("c,8000000000\nd,8000000002", "8000000004", "8000000002"))
  with_table("gene,level\na,0\nb,1\n{far}\n", () => {
    expect run_command("genes.csv out --top c") == refusal(
      "can't put \"c\" first: the best order that begins with it scores {best}, "
        + "which is worse than the old order's {limit}"
    )
    expect saved_files().is_empty()
    expect run_command("genes.csv out --top d").exit_code == 0  // The mirror image ties.
  })
}

test "a run refused for its score leaves the folder's name free for the next" with scenarios {
  with_table("gene,level\na,0\nb,1\nc,8\nd,10\n", () => {
    expect run_command("genes.csv out --top c").exit_code == 1
    expect run_command("genes.csv out --top d") == summary("Rows: 4\nTop row: d", "10", "10")

    saved = saved_files()
    expect run_command("genes.csv out")
      == refusal("can't make the new folder out: it already exists")
    expect saved_files() == saved
  })
}

test "--top finds a quoted label in a table as a spreadsheet saves it" with scenarios {
  header = "\u{feff}\"gene\";\"early\";\"late\""
  first = "\"TNF-α; soluble\";\"16\";0"
  with_table("{header}\r\n{first}\r\n\r\nb;-3;4.0\r\n\"c\";1.2e1;0\r\na;0;0", () => {
    expect run_command("genes.csv out --top 'TNF-α; soluble'")
      == summary("Rows: 4\nTop row: TNF-α; soluble", "24.524175", "21")
    expect read_file("out/table.csv") == "{header}\n{first}\n\"c\";1.2e1;0\na;0;0\nb;-3;4.0\n"
  })
}

test "a table's only row can be named" with scenarios {
  with_table("gene,level\na,1\n", () => {
    expect run_command("genes.csv out --top a") == summary("Rows: 1\nTop row: a", "0", "0")
  })
}

test "the help describes the options" with scenarios {
  with_table(genes, () => {
    help = run_command("--help").stdout
    expect ["--log2", "log2(x + 1)", "--scale", "z-scores"].all(words => help.contains(words))
    expect help.contains("--top LABEL") and help.contains("put the row with this label first")
  })
}

test "a bad table is refused, with the place of its mistake" with scenarios {
  with_table("gene,level\na,NA\n", () => {
    expect run_command("genes.csv out")
      == refusal("genes.csv: line 2, column 2: expected a number, but found \"NA\"")
    expect run_command("other.csv out") == refusal("other.csv: no such file or folder")
    expect run_command("genes.csv").exit_code == 2
    expect saved_files().is_empty()
  })
}

test "a decimal comma or too large a value is refused, and nothing is saved" with scenarios {
  (text, mistake) = each(
    ("gene;level, mean\na;1,5\nb;2,25\n", "line 2, column 2: expected a number, but found \"1,5\""),
    (
      "gene|t0|t1\na|1e100|-1e100\nb|3|2e100\n",
      "line 3, column 3: 2e100 isn't between -1e100 and 1e100",
    ),
  )
  with_table(text, () => {
    expect run_command("genes.csv out") == refusal("genes.csv: {mistake}")
    expect saved_files().is_empty()
  })
}

test "an ambiguous table is refused, and nothing is saved" with scenarios {
  with_table("gene,t0,t1,symbol|id\na,1,2,TP53|7157\nb,50,60,MYC|4609\nc,1,3,EGFR|1956\n", () => {
    expect run_command("genes.csv out") == refusal(
      "genes.csv: the cells could be separated by bars or by commas, and tabs or quoted labels "
        + "settle it. With commas, line 2, column 4: expected a number, but found \"TP53|7157\""
    )
    expect saved_files().is_empty()
  })
}

test "a label's separator is no rival if there are more columns of measurements" with scenarios {
  with_table("symbol|id,t0,t1\nTP53|7157,1,2\nMYC|4609,50,60\nEGFR|1956,1,3\n", () => {
    expect run_command("genes.csv out") == summary("Rows: 3", "76.166482", "76.166482")
  })
}

test "a failure in Python is reported, and nothing is saved" with scenarios {
  with_table(genes, () => {
    OldModule.cluster_and_order.answer_next(:failed(glue.LibraryError { message: "no memory" }))
    expect run_command("genes.csv out") == refusal("the Python module failed: no memory")
    expect saved_files().is_empty()
  })
}

test "a height that can't be drawn is reported, and nothing is saved" with scenarios {
  with_table("gene,level\na,1\nb,2\n", () => {
    height = each(F64.nan(), F64.infinity(), -1.0)
    OldModule.cluster_and_order.answer_next(:ok([Join { upper: 0, lower: 1, height }]))
    expect run_command("genes.csv out")
      == refusal("the Python module's answer isn't a tree of the table's rows, with rising heights")
    expect saved_files().is_empty()
  })
}

test "nothing is overwritten" with scenarios {
  with_table(genes, () => {
    write_file("out/table.csv", "earlier")
    expect run_command("genes.csv out")
      == refusal("can't make the new folder out: it already exists")
    expect run_command("genes.csv genes.csv")
      == refusal("can't make the new folder genes.csv: it already exists")
    expect read_file("out/table.csv") == "earlier" and read_file("genes.csv") == genes
  })
}

test "a folder that can't be made is reported before the clustering" with scenarios {
  with_table(genes, () => {
    expect run_command("genes.csv typo/out")
      == refusal("can't make the new folder typo/out: no such file or folder")
    expect OldModule.cluster_and_order never called
  })
}

test "whatever fails, the results are all there or none are" with scenarios {
  with_table(genes, () => check_all_or_nothing("genes.csv out"))
}

test "whatever fails, the compared file comes with the others or not at all" with scenarios {
  with_table(counts, () => check_all_or_nothing("genes.csv out --log2"))
}

test "two runs that name the same folder don't mix their results" with scenarios {
  with_table(genes, () => {
    write_file("other.csv", "gene,level\nx,1\ny,2\n")
    check_concurrent("genes.csv out", "other.csv out")
  })
}
