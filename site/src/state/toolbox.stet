// The tool and the dye that are in hand.
import ../rules/stroke { Dye, Kind, Width }

pub table Tool | label: Str | key: Str | kind: Kind? | hint: Str {
  brush        | "Brush"    | "b"      | :line       | "Draw anywhere. Every repeat draws along with you."
  shape        | "Shape"    | "s"      | :shape      | "Draw round a shape, and it fills with dye."
  dots         | "Dots"     | "d"      | :dots       | "Click for one dot, or drag for a row of them."
  eraser       | "Eraser"   | "e"      | none        | "Rub any copy of a stroke, and it goes from every repeat."
  move         | "Move"     | "m"      | none        | "Drag the cloth. It goes on for ever."
}

pub var tool = Tool.brush
pub var dye = Dye.madder
pub var width: Width = 12

pub fn pick_tool(picked: Tool) { @tool = picked }

pub fn pick_dye(picked: Dye) {
  @dye = picked
  if @tool.kind is none { @tool = :brush }
}

pub fn set_width(picked: Width) { @width = picked }
