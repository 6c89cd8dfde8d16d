fn compare(text: Str, method: Method) -> Comparison {
  Comparison.of(Sheet.parse(text, method), method)
}

test "with no option, the values are compared as given, and there's no second table" {
  comparison = compare("gene,a,b\nx,3,-1\n", Method {})
  expect comparison.values() == [[3.0, -1.0]] and comparison.compared is none
}

test "with logarithms, the input keeps its own values" {
  comparison = compare("gene,a,b\nx,3,1\ny,0,7\n", Method { log2: true })
  expect comparison.values() == [[2.0, 1.0], [0.0, 3.0]]
  expect comparison.input.values == [[3.0, 1.0], [0.0, 7.0]]
}

test "the logarithm comes before the scaling" {
  comparison = compare("gene,a,b,c\nx,0,3,15\n", Method { log2: true, scale: true })
  expect comparison.unscaled == [[0.0, 2.0, 4.0]] and comparison.values() == [[-1.0, 0.0, 1.0]]
}

test "a row is flat if its values are equal after any logarithm" {
  close = "close,9007199254740990,9007199254740991"
  text = "gene,a,b\nsteady,0.1,0.10\noff,0,-0\ntiny,1e-200,2e-200\n{close}\n"
  expect compare(text, Method { scale: true }).flat_row_count() == 2
  expect compare(text, Method { log2: true, scale: true }).flat_row_count() == 3
  expect compare(text, Method { log2: true }).flat_row_count() is none
}
