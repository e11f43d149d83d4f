// Reads a template's SVG as a viewer would, so that tests can look at the page and not its source.
// It panics at anything that it doesn't know how to draw.
import html { Tag }

pub data Spot { x: F64, y: F64 }

// A shape where it lies on the page, after every transform. A circle is one spot with a wide pen.
pub data Figure {
  spots: List<Spot>,
  fill: Text,
  pen: Text,
  pen_width: F64,
  clips: List<List<Spot>>,
}

pub data Sheet { size_in_mm: List<F64> = [], view_box: List<F64> = [], figures: List<Figure> }

data Frame {
  scale: Spot,
  shift: Spot,
  clips: List<List<Spot>>,
  fill: Text = "black",
  cap: Text = "butt",
  join: Text = "miter",
}

pub fn Sheet.read(svg: Str) -> Sheet {
  var sheet = Sheet { figures: [] }, clip_paths = Map<Text, List<Spot>>()
  var frames: List<Frame> = [
    Frame { scale: Spot { x: 1.0, y: 1.0 }, shift: Spot { x: 0.0, y: 0.0 }, clips: [] },
  ]
  var defining: Text? = none
  for token in html.tokens(svg) {
    if token is :end(name) and name == "g" { _ = frames.pop() }
    :start(tag) = token else continue
    frame = frames[frames.size - 1].inside(tag, clip_paths)
    match tag.name.lower_ascii() {
      "svg" => {
        if tag.get("xmlns") != "http://www.w3.org/2000/svg" { panic("it isn't an SVG") }
        sheet.size_in_mm = ["width", "height"].map(name => millimeters(tag, name))
        sheet.view_box = numbers_in(attribute(tag, "viewbox"))
      }
      "title" => {}
      "g" => frames.push(frame)
      "clippath" => defining = "url(#{attribute(tag, "id")})"
      else => if defining.take() is some(url) {
        clip_paths[url] = spots_of(tag)
      } else {
        sheet.figures.push(frame.figure_of(tag))
      }
    }
  }

  sheet
}

// The color of what's on top there, or none if it's bare paper.
pub fn Sheet.color_at(self, spot: Spot) -> Text? {
  for figure in reverse @figures {
    is_penned = figure.pen != "none" and distance_to(figure.spots, spot) <= figure.pen_width / 2.0
    if not is_penned and (figure.fill == "none" or not encloses(figure.spots, spot)) { continue }
    if not figure.clips.all(clip => encloses(clip, spot)) { continue }
    return if is_penned { figure.pen } else { figure.fill }
  }

  none
}

pub fn encloses(outline: [Spot], spot: Spot) -> Bool {
  var winding = 0
  for i, from in outline {
    to = outline[(i + 1) % outline.size]
    turn = (to.x - from.x) * (spot.y - from.y) - (to.y - from.y) * (spot.x - from.x)
    if from.y <= spot.y < to.y and turn > 0.0 { winding += 1 }
    if to.y <= spot.y < from.y and turn < 0.0 { winding -= 1 }
  }

  winding != 0
}

fn distance_to(line: [Spot], spot: Spot) -> F64 {
  var least = (line[0].x - spot.x).hypot(line[0].y - spot.y)
  for i in 1..line.size {
    (from, to) = (line[i - 1], line[i])
    (run, rise, x, y) = (to.x - from.x, to.y - from.y, spot.x - from.x, spot.y - from.y)
    least = min(least, (to.x - spot.x).hypot(to.y - spot.y))
    if 0.0 < x * run + y * rise < run * run + rise * rise {
      least = min(least, (x * rise - y * run).abs() / run.hypot(rise))
    }
  }

  least
}

fn Frame.inside(self, tag: Tag, clip_paths: Map<Text, List<Spot>>) -> Frame {
  var inner = copy self
  if tag.get("fill") is some(fill) { inner.fill = fill }
  if tag.get("stroke-linecap") is some(cap) { inner.cap = cap }
  if tag.get("stroke-linejoin") is some(join) { inner.join = join }
  if tag.get("transform") is some(transform) {
    [x, y] = numbers_in(transform) else panic("a transform has two numbers")
    match transform.cut('(').0 {
      "scale" => inner.scale = Spot { x: @scale.x * x, y: @scale.y * y }
      "translate" => inner.shift = @place(Spot { x, y })
      else => panic("it isn't a scale or a translation")
    }
  }

  if tag.get("clip-path") is some(url) {
    outline = clip_paths.get(url) else panic("there's no such clip")
    placed = outline.map(spot => inner.place(spot))
    inner.clips.push(placed)
  }

  inner
}

fn Frame.place(self, spot: Spot) -> Spot {
  Spot { x: spot.x * @scale.x + @shift.x, y: spot.y * @scale.y + @shift.y }
}

fn Frame.figure_of(self, tag: Tag) -> Figure {
  if @cap != "round" or @join != "round" { panic("the pen isn't round") }
  (spots, fill) = (spots_of(tag).map(spot => @place(spot)), @fill)
  if tag.name == "circle" {
    return Figure {
      spots,
      fill: "none",
      pen: fill,
      pen_width: 2.0 * number(tag, "r"),
      clips: @clips,
    }
  }

  pen_width = if tag.get("stroke-width") is none { 1.0 } else { number(tag, "stroke-width") }
  Figure { spots, fill, pen: tag.get("stroke") else "none", pen_width, clips: @clips }
}

// A closed figure ends with its first spot.
fn spots_of(tag: Tag) -> List<Spot> {
  if tag.name == "circle" { return [Spot { x: number(tag, "cx"), y: number(tag, "cy") }] }
  text = attribute(tag, if tag.name == "path" { "d" } else { "points" })
  if tag.name == "path" and text.find_last('M') != 0 { panic("a path has one move, at its start") }
  spots = numbers_in(text).chunks(2).map(pair => Spot { x: pair[0], y: pair[1] })
  if tag.name == "polygon" or text.ends_with("Z") { spots + [spots[0]] } else { spots }
}

fn attribute(tag: Tag, name: Str) -> Text { tag.get(name) else panic("an attribute is missing") }

fn number(tag: Tag, name: Str) -> F64 { numbers_in(attribute(tag, name))[0] }

fn millimeters(tag: Tag, name: Str) -> F64 {
  numbers_in(attribute(tag, name).strip_suffix("mm") else panic("it isn't in millimeters"))[0]
}

fn numbers_in(text: Str) -> List<F64> {
  var plain: Text = text
  for noise in ["scale(", "translate(", ")", ",", "M", "Z"] { plain = plain.replace(noise, " ") }
  plain.words().list().map(word => word.to_float() else panic("it isn't a number"))
}
