import ./carving { Carving }

test "the sample takes five blocks, whose joins miss it" {
  carved = Carving.of(sample())
  expect carved.dyes.size == 5 and carved.cuts.is_empty()
}
