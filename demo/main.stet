// A reviewer wants the new timeout now, with a value of their own, and the rest of a change later.

import patchpick { Patch, Picker }

const proposal = """
  --- a/server.conf
  +++ b/server.conf
  @@ -1,5 +1,6 @@
   [server]
  -port = 80
  +port = 8080
   host = example.org
  -timeout = 5
  +timeout = 300
  +debug = true
   log = errors

  """

fn show(title: Str, patch: Patch) { Console.print("{title}:\n{patch.format().utf8_lossy()}") }

fn main() {
  var picker = Picker(Patch.parse(proposal))
  _ = picker.split(0)  // Hunk 0 is now the port, and hunk 1 is the rest.

  // Hunk 1's line 0 is its context, "host = example.org".
  picker.pick_line(1, 1)
  picker.pick_line(1, 2)
  picker.edit_line(1, 2, "timeout = 30")

  parts = picker.parts()
  show("For now", parts.chosen)
  show("For later", parts.remainder)
  show("To back out", parts.undo)
}
