fn compare(text: Str, method: Method) -> Comparison {
  Comparison.of(Sheet.parse(text, method), method)
}

test "with no option, the values are compared as given, and there's no second table" {
  comparison = compare("gene,a,b\nx,3,-1\n", Method {})
  expect comparison.values() == [[3.0, -1.0]] and comparison.changed is none
}

test "with logarithms, the input keeps its own values" {
  comparison = compare("gene,a,b\nx,3,1\ny,0,7\n", Method { log2: true })
  expect comparison.values() == [[2.0, 1.0], [0.0, 3.0]]
  expect comparison.input.values == [[3.0, 1.0], [0.0, 7.0]]
}
