import ./samples { picked_tree, tree_with }
import ./tree { Join }

const header = "first_row,last_row,height,upper_position,upper_height,lower_position,lower_height\n"

test "each join is a bracket from the middles of its branches" {
  tree = tree_with([(2, 0), (4, 3), (1, 5)]) else panic("that's a tree")
  expect as_csv(tree) == header + "2,3,1,2,0,3,0\n2,4,2,2.5,1,4,0\n1,4,3,1,0,3.25,2\n"
}

test "a single row has nothing to draw" { expect as_csv(picked_tree([])) == header }

test "a height is written with all its digits" {
  for height in [0.1 + 0.2, 1e-300, 2e100] {
    tree = Tree.of([Join { upper: 0, lower: 1, height }]) else panic("that's a tree")
    expect csv.decode<Bracket>(as_csv(tree), ',')[0].height == height
  }
}

test "no bracket is upside down or reaches outside its rows" (picks: List<(u8, u8)>) {
  for bracket in brackets(picked_tree(picks)) {
    expect F64(bracket.first_row) <= bracket.upper_position
    expect bracket.upper_position < bracket.lower_position
    expect bracket.lower_position <= F64(bracket.last_row)
  }
}

test "the file reads back as the brackets" (picks: List<(u8, u8)>) {
  tree = picked_tree(picks)
  expect csv.decode<Bracket>(as_csv(tree), ',') == brackets(tree)
}
