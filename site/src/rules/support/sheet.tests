// Reads a template's SVG as a viewer would, so that tests can look at the page and not its source.
// It panics at anything that it doesn't know how to draw.
import html { Tag }

pub data Spot { x: F64, y: F64 }

pub data Extent { left: F64, top: F64, right: F64, bottom: F64 }

pub fn extent_of(spots: [Spot]) -> Extent {
  (xs, ys) = (spots.map(spot => spot.x).sorted(), spots.map(spot => spot.y).sorted())
  Extent { left: xs[0], top: ys[0], right: xs[xs.size - 1], bottom: ys[ys.size - 1] }
}

pub fn Extent.width(self) -> F64 { @right - @left }
pub fn Extent.height(self) -> F64 { @bottom - @top }
pub fn Extent.has(self, spot: Spot) -> Bool { @left < spot.x < @right and @top < spot.y < @bottom }

// A shape where it lies on the page, after every transform. A circle is one spot with a wide pen.
pub data Figure {
  spots: List<Spot>,
  fill: Text,
  pen: Text,
  pen_width: F64,
  clips: List<List<Spot>>,
  class: Text = "",  // This is its own, or else the nearest that's around it.
}

pub data Label { text: Text, start: Spot, is_upright: Bool }

pub data Sheet {
  size_in_mm: List<F64> = [],
  view_box: Extent = Extent { left: 0.0, top: 0.0, right: 0.0, bottom: 0.0 },
  figures: List<Figure>,
  labels: List<Label> = [],
}

// `across` and `down` are where a step to the right and a step down lead on the page.
data Frame {
  across: Spot = Spot { x: 1.0, y: 0.0 },
  down: Spot = Spot { x: 0.0, y: 1.0 },
  shift: Spot = Spot { x: 0.0, y: 0.0 },
  clips: List<List<Spot>> = [],
  class: Text = "",
  fill: Text = "black",
  cap: Text = "butt",
  join: Text = "miter",
}

pub fn Sheet.read(svg: Str, is_file: Bool = true) -> Sheet {
  var sheet = Sheet { figures: [] }, clip_paths = Map<Text, List<Spot>>()
  var frames: List<Frame> = [Frame {}]
  var defining: Text? = none
  for token in html.tokens(svg) {
    if token is :end(name) and (name == "g" or name == "svg") { _ = frames.pop() }
    if frames.is_empty() { break }
    if token is :text(words) and not sheet.labels.is_empty() {
      sheet.labels[sheet.labels.size - 1].text += words
    }

    :start(tag) = token else continue
    frame = frames[frames.size - 1].inside(tag, clip_paths)
    match tag.name.lower_ascii() {
      "svg" if not sheet.size_in_mm.is_empty() => frames.push(frame.through_window(tag))
      "svg" => {
        if is_file and tag.get("xmlns") != "http://www.w3.org/2000/svg" { panic("it isn't an SVG") }
        sheet.size_in_mm = ["width", "height"].map(name => millimeters(tag, name))
        sheet.view_box = view_box_of(tag)
      }
      "title" => {}
      "g" => frames.push(frame)
      "text" => sheet.labels.push(Label {
        text: "",
        start: frame.place(spot_of(tag, "x", "y")),
        is_upright: frame.across.x == 1.0 and frame.down.y == 1.0,
      })
      "clippath" => defining = "url(#{attribute(tag, "id")})"
      else => if defining.take() is some(url) {
        clip_paths[url] = spots_of(tag)
      } else {
        sheet.figures.append(frame.figures_of(tag))
      }
    }
  }

  sheet
}

pub fn Sheet.moved(self, move: fn(Spot) -> Spot) -> Sheet {
  Sheet {
    ..self,
    figures: @figures.map(figure => Figure {
      ..figure,
      spots: figure.spots.map(spot => move(spot)),
      clips: figure.clips.map(clip => clip.map(spot => move(spot))),
    }),
  }
}

pub fn Sheet.of_class(self, class: Str) -> List<Figure> {
  @figures.filter(figure => figure.class == class)
}

pub fn red_line_of(page: Sheet) -> List<Spot> {
  (page.figures.first_where(figure => figure.pen == "red") else panic("it has a saw line")).spots
}

// An arrow has just one corner at its tip, and two at its tail.
pub fn heading_of(arrow: Figure) -> Text {
  (corners, around) = (arrow.spots[1..], extent_of(arrow.spots))
  is_tall = around.height() > around.width()
  if is_tall {
    return if corners.count(at => at.y == around.top) == 1 { "up" } else { "down" }
  }

  if corners.count(at => at.x == around.left) == 1 { "left" } else { "right" }
}

// The color of what's on top there, or none if it's bare paper.
pub fn Sheet.color_at(self, spot: Spot) -> Text? {
  for figure in reverse @figures {
    is_penned = figure.pen != "none" and distance_to(figure.spots, spot) <= figure.pen_width / 2.0
    if not is_penned and (figure.fill == "none" or not encloses(figure.spots, spot)) { continue }
    if not figure.clips.all(clip => encloses(clip, spot)) { continue }
    return if is_penned { figure.pen } else { figure.fill }
  }

  none
}

pub fn encloses(outline: [Spot], spot: Spot) -> Bool {
  var winding = 0
  for i, from in outline {
    to = outline[(i + 1) % outline.size]
    turn = (to.x - from.x) * (spot.y - from.y) - (to.y - from.y) * (spot.x - from.x)
    if from.y <= spot.y < to.y and turn > 0.0 { winding += 1 }
    if to.y <= spot.y < from.y and turn < 0.0 { winding -= 1 }
  }

  winding != 0
}

pub fn distance_to(line: [Spot], spot: Spot) -> F64 {
  var least = (line[0].x - spot.x).hypot(line[0].y - spot.y)
  for i in 1..line.size {
    (from, to) = (line[i - 1], line[i])
    (run, rise, x, y) = (to.x - from.x, to.y - from.y, spot.x - from.x, spot.y - from.y)
    least = min(least, (to.x - spot.x).hypot(to.y - spot.y))
    if 0.0 < x * run + y * rise < run * run + rise * rise {
      least = min(least, (x * rise - y * run).abs() / run.hypot(rise))
    }
  }

  least
}

fn Frame.inside(self, tag: Tag, clip_paths: Map<Text, List<Spot>>) -> Frame {
  var inner = copy self
  if tag.get("fill") is some(fill) { inner.fill = fill }
  if tag.get("stroke-linecap") is some(cap) { inner.cap = cap }
  if tag.get("stroke-linejoin") is some(join) { inner.join = join }
  if tag.get("class") is some(class) { inner.class = class }
  for step in (tag.get("transform") else "").split(')') {
    (name, some(numbers)) = step.trim().cut('(') else continue
    inner = match (name, numbers_in(numbers)) {
      ("scale", [x, y]) => inner.with_axes(Spot { x, y: 0.0 }, Spot { x: 0.0, y })
      ("translate", [x, y]) => Frame { ..inner, shift: inner.place(Spot { x, y }) }
      ("rotate", [degrees]) if degrees == 0.0 => inner
      ("rotate", [degrees]) if degrees == -90.0 =>
        inner.with_axes(Spot { x: 0.0, y: -1.0 }, Spot { x: 1.0, y: 0.0 })
      else => panic("it isn't a scale, a translation or a quarter turn")
    }
  }

  if tag.get("clip-path") is some(url) {
    outline = clip_paths.get(url) else panic("there's no such clip")
    placed = outline.map(spot => inner.place(spot))
    inner.clips.push(placed)
  }

  inner
}

fn Frame.with_axes(self, across: Spot, down: Spot) -> Frame {
  unshifted = Frame { across: @across, down: @down }
  Frame { ..self, across: unshifted.place(across), down: unshifted.place(down) }
}

// An SVG inside another shows only what's in its view box.
fn Frame.through_window(self, tag: Tag) -> Frame {
  box = view_box_of(tag)
  if [number(tag, "width"), number(tag, "height")] != [box.width(), box.height()] {
    panic("it's scaled")
  }

  clips = @clips + [rectangle(tag).map(spot => @place(spot))]
  Frame { ..self, clips, shift: @place(Spot { x: -box.left, y: -box.top }) }
}

fn Frame.place(self, spot: Spot) -> Spot {
  Spot {
    x: spot.x * @across.x + spot.y * @down.x + @shift.x,
    y: spot.x * @across.y + spot.y * @down.y + @shift.y,
  }
}

// A path of tiny steps is a dot at each.
fn Frame.figures_of(self, tag: Tag) -> List<Figure> {
  dots = (tag.get("d") else "").strip_suffix("h0.01") else return [@figure_of(tag)]
  dots.split_text("h0.01").list().map(dot => {
    @figure_of(Tag { ..tag, attributes: [("d", dot)] + tag.attributes })
  })
}

fn Frame.figure_of(self, tag: Tag) -> Figure {
  is_carved = tag.name == "circle" or (tag.get("stroke") is not none and tag.name != "line")
  if is_carved and (@cap != "round" or @join != "round") { panic("the pen isn't round") }
  if tag.name == "line" and @cap != "butt" { panic("a line runs on past its ends") }
  (spots, fill) = (spots_of(tag).map(spot => @place(spot)), @fill)
  if tag.name == "circle" {
    return Figure {
      spots,
      fill: "none",
      pen: fill,
      pen_width: 2.0 * number(tag, "r"),
      clips: @clips,
      class: @class,
    }
  }

  pen_width = if tag.get("stroke-width") is none { 1.0 } else { number(tag, "stroke-width") }
  Figure {
    spots,
    fill,
    pen: tag.get("stroke") else "none",
    pen_width,
    clips: @clips,
    class: @class,
  }
}

// A closed figure ends with its first spot.
fn spots_of(tag: Tag) -> List<Spot> {
  if tag.name == "circle" { return [spot_of(tag, "cx", "cy")] }
  if tag.name == "line" { return [spot_of(tag, "x1", "y1"), spot_of(tag, "x2", "y2")] }
  if tag.name == "rect" { return rectangle(tag) }
  text = attribute(tag, if tag.name == "path" { "d" } else { "points" })
  if tag.name == "path" and text.find_last('M') != 0 { panic("a path has one move, at its start") }
  spots = numbers_in(text).chunks(2).map(pair => Spot { x: pair[0], y: pair[1] })
  if tag.name == "polygon" or text.ends_with("Z") { spots + [spots[0]] } else { spots }
}

// It runs clockwise from its top left corner.
fn rectangle(tag: Tag) -> List<Spot> {
  [x, y] = ["x", "y"].map(name => if tag.get(name) is none { 0.0 } else { number(tag, name) })
    else panic("there are two names")
  (right, bottom) = (x + number(tag, "width"), y + number(tag, "height"))
  [(x, y), (right, y), (right, bottom), (x, bottom), (x, y)].map(at => Spot { x: at.0, y: at.1 })
}

fn view_box_of(tag: Tag) -> Extent {
  [left, top, width, height] =
    numbers_in(attribute(tag, "viewbox")) else panic("a view box has four numbers")
  Extent { left, top, right: left + width, bottom: top + height }
}

fn spot_of(tag: Tag, x: Str, y: Str) -> Spot { Spot { x: number(tag, x), y: number(tag, y) } }

fn attribute(tag: Tag, name: Str) -> Text { tag.get(name) else panic("an attribute is missing") }

fn number(tag: Tag, name: Str) -> F64 { numbers_in(attribute(tag, name))[0] }

fn millimeters(tag: Tag, name: Str) -> F64 {
  numbers_in(attribute(tag, name).strip_suffix("mm") else panic("it isn't in millimeters"))[0]
}

fn numbers_in(text: Str) -> List<F64> {
  var plain: Text = text
  for noise in [",", "M", "Z"] { plain = plain.replace(noise, " ") }
  plain.words().list().map(word => word.to_float() else panic("it isn't a number"))
}
