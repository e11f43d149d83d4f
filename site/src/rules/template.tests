import ./design { Design }
import ./marks { mark, patch }

test "a template is at real size, with its own dye black and later ones white" {
  strokes = [
    patch(-330, -20, 330, 20),
    mark(:line, [(0, 0), (9, 5)], dye: :bare),
    mark(:dots, [(50, 1)], dye: :madder, width: 5),
  ]
  carved = Carving.of(Design { repeat: :mirrored, strokes })
  file = svg_for(carved, :indigo, :front)
  expect file.contains("width='170.00mm' height='170.00mm' viewBox='-340 -340 680 680'")
  expect file.contains("scale(-1 1)") and svg_for(carved, :indigo, :back).contains("scale(1 1)")
  expect file.contains("<polygon points='-330,-20 330,-20 330,20 -330,20' fill='black'")
  expect file.contains("<polyline points='0,0 9,5' fill='none' stroke='white' stroke-width='4'/>")
  expect file.contains("<g fill='white'><circle cx='50' cy='1' r='2.5'/>")
  expect svg_for(carved, :madder, :front).contains("<g fill='black'><circle cx='50'")
}

test "the page of a reversed template is reversed with it" {
  carved = Carving.of(Design { repeat: :straight, strokes: [patch(-100, -100, 400, 100)] })
  (left, right) = (carved.bounds().left - 20, carved.bounds().right + 21)
  expect left != -right
  expect svg_for(carved, :indigo, :front).contains("viewBox='{-right} ")
  expect svg_for(carved, :indigo, :back).contains("viewBox='{left} ")
}
