// The state of the interface around the editor.
import ./desk { Scroll }
import ./editor { Editor }

pub data App { name: Text, editor: Editor, scroll: Scroll = Scroll {} }
