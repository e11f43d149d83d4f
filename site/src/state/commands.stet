// The keyboard's shortcuts.
import widgets/shortcuts { Command }
import ./easel
import ./studio
import ./toolbox { Tool }

type Action = undo | redo | cancel | pick(Tool)

live commands = Tool.all.map(tool => Command {
  id: Action.pick(tool),
  label: tool.label,
  keys: tool.key,
})
  + [
    Command { id: Action.undo, label: "Undo", keys: "mod+z" },
    Command { id: Action.redo, label: "Redo", keys: "mod+shift+z" },
    Command { id: Action.redo, label: "Redo", keys: "mod+y" },
    Command { id: Action.cancel, label: "Drop the stroke", keys: "escape" },
  ]

var listener = shortcuts.Listener()

pub fn press(event: KeyEvent) {
  chosen = @listener.press(event, @commands) else return
  match chosen {
    :pick(tool) => toolbox.pick_tool(tool)
    :undo if easel.is_idle => studio.step_back()
    :redo if easel.is_idle => studio.step_forward()
    :undo | :redo | :cancel => easel.abandon()
  }
}
