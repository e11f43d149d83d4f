// The drawing that the page opens with.
import math { tau }
import ./curve { stroke_through }
import ./design { Design }
import ./numbers { rounded }
import ./stroke { Dye, Kind, Stroke, Width }
import ./tiling { Point }

pub fn sample() -> Design {
  strokes = animal() + saddle_cloth() + lotus() + sprig()

  // This centers it between the lines that it's mirrored in.
  Design { strokes: strokes.map(drawn => drawn.moved(point => Point { ..point, x: point.x - 32 })) }
}

fn animal() -> List<Stroke> {
  body = [
    (-225, -30), (-190, -105), (-100, -140), (0, -138), (58, -122), (105, -152), (165, -142),
    (200, -92), (215, -42), (245, -22), (270, -52), (272, -110), (290, -158), (322, -174),
    (332, -152), (312, -136), (306, -100), (308, -35), (278, 20), (225, 32), (175, 14), (135, 30),
    (112, 62), (112, 130), (120, 190), (120, 190), (48, 190), (48, 190), (46, 140), (34, 100),
    (-30, 108), (-105, 98), (-128, 135), (-126, 190), (-126, 190), (-200, 190), (-200, 190),
    (-204, 130), (-224, 55), (-225, -30),
  ]

  [
    sketch(:shape, :iron, 4, [
      (100, 40), (165, 62), (196, 128), (196, 128), (146, 152), (146, 152), (130, 112), (90, 100),
    ]),
    sketch(:shape, :iron, 4, [
      (-130, 80), (-106, 184), (-106, 184), (-48, 184), (-48, 184), (-58, 80),
    ]),
    sketch(:line, :indigo, 10, [(-216, -50), (-250, -10), (-258, 50)]),
    petal(:iron, (-257, 42), (-270, 106)),
    sketch(:shape, :indigo, 4, body),
    sketch(:line, :bare, 7, [(122, -112), (78, -112), (46, -72), (58, -12), (96, 12), (122, -26)]),
    sketch(:dots, :turmeric, 9, [(108, -90), (82, -88), (70, -62), (78, -26), (98, -18)]),
    sketch(:dots, :bare, 22, [(165, -72)]),
    sketch(:dots, :iron, 10, [(168, -72)]),
    sketch(:shape, :turmeric, 4, [
      (180, -10), (206, 38), (256, 62), (256, 62), (196, 54), (162, 0), (180, -10),
    ]),
    sketch(:dots, :bare, 7, [(222, 4), (262, 0), (288, -44), (289, -104), (302, -146)]),
    sketch(:line, :turmeric, 10, [(50, 154), (111, 154)]),
    sketch(:line, :turmeric, 10, [(-198, 154), (-131, 154)]),
    sketch(:dots, :bare, 10, [(66, 177), (106, 177)]),
    sketch(:dots, :bare, 10, [(-181, 177), (-141, 177)]),
  ]
}

fn saddle_cloth() -> List<Stroke> {
  hem = [(-160, -126), (-166, -50), (-150, 14), (-72, 36), (4, 14), (20, -50), (14, -138)]
  [
    sketch(:shape, :madder, 4, hem + [(14, -138), (-80, -146), (-160, -126)]),
    sketch(:line, :turmeric, 12, hem),
    sketch(:dots, :bare, 9, [(-182, -88), (-186, -40), (-164, 32), (-72, 58), (16, 34)]),
  ] + flower(-73, -56, 62.0, :bare)
}

fn lotus() -> List<Stroke> {
  [
    sketch(:line, :leaf, 8, [(318, -174), (286, -198), (272, -232)]),
    petal(:turmeric, (272, -228), (206, -246)),
    petal(:turmeric, (272, -228), (338, -246)),
    petal(:madder, (272, -230), (228, -292)),
    petal(:madder, (272, -230), (316, -292)),
    petal(:madder, (272, -232), (272, -316)),
  ]
}

fn sprig() -> List<Stroke> {
  [
    sketch(:line, :leaf, 7, [(-200, -250), (-130, -232), (-50, -262), (20, -290)]),
    petal(:leaf, (-196, -250), (-250, -296)),
    petal(:leaf, (-146, -234), (-156, -308)),
    petal(:leaf, (-86, -244), (-76, -322)),
    petal(:leaf, (-80, -246), (-6, -216)),
  ] + flower(66, -296, 56.0, :madder)
}

fn flower(x: Int, y: Int, radius: F64, dye: Dye) -> List<Stroke> {
  petals = List.filled_by(8, i => {
    (across, down) = ((tau * F64(i) / 8.0).cos() * radius, (tau * F64(i) / 8.0).sin() * radius)
    petal(
      dye,
      (x + rounded(across * 0.3), y + rounded(down * 0.3)),
      (x + rounded(across), y + rounded(down)),
    )
  })

  petals + [sketch(:dots, :turmeric, 22, [(x, y)])]
}

fn petal(dye: Dye, base: (Int, Int), tip: (Int, Int)) -> Stroke {
  (x, y) = ((base.0 + tip.0) / 2, (base.1 + tip.1) / 2)
  (across, down) = ((tip.1 - base.1) / 5, (base.0 - tip.0) / 5)
  sketch(:shape, dye, 3, [base, (x + across, y + down), tip, tip, (x - across, y - down), base])
}

fn sketch(kind: Kind, dye: Dye, width: Width, trail: [(Int, Int)]) -> Stroke {
  stroke_through(trail.map(((x, y)) => Point { x, y }), kind, dye, width)
}
