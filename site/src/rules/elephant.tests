import ./carving { Carving }
import ./tiling { Repeat }

test "the sample takes five blocks, whose joins miss it in every repeat" {
  carved = Carving.of(Design { ..sample(), repeat: each(Repeat.all) })
  expect carved.dyes.size == 5 and carved.inked_edges.is_empty()
}
