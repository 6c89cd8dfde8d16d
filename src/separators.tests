fn chosen(text: Str) -> csv.Separator? { split(text)?.separator }

test chosen {
  // A label may end in a separator, or in a separator and a number.
  "gene,starts\tlevel\nTP53,\t1\n"               => '\t'
  "symbol|id,a\nTP53|7157,1.5\n"                 => ','
  "symbol|id,a,b\nTP53|7157,100,200\n"           => ','
  "symbol|id,a,b\nA2M|2,10,20\n"                 => ','
  "gene,a\nTP53|7157,1\n"                        => ','

  // This could also be a decimal comma, and a refusal is safer than a misreading.
  "symbol|id,a\nTP53|7157,1\n"                   => '|'

  // R's header only gives way to a separator that fits every row.
  "level, mean\na,\t1\nb,\t2\n"                  => ','
  "level, mean\na,\t1\nb\t2\n"                   => '\t'

  // A mistake in some of the rows doesn't change the separator.
  "gene\tliver, 0 h, rep 1\na, b\tNA\nc, d\t1\n" => '\t'
  "gene;level, mean\na;<0,1\nb;1,5\n"            => ';'

  // One in most of them leaves no separator that suits the table.
  "gene,a\nx,1\ny,NA\nz,NA\n"                    => none
}
