import ./support/carvings { sample_in }
import ./tiling { Repeat }

test "the sample takes five blocks, whose joins miss it in every repeat" {
  carved = sample_in(each(Repeat.all), 16)
  expect carved.dyes.size == 5 and carved.inked_edges.is_empty()
}
