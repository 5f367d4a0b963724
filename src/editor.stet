// The manuscript that's being written, and what the writer can do to it. There are no ports here.
import ./caret { Caret, Motion }
import ./document { Document }
import ./manuscript { Manuscript, Place }
import ./paper { Paper }

pub type Editor { pub readonly sheets: Manuscript, pub readonly caret: Caret = Caret {} }

pub fn Editor.new(file: Str, take on: Paper) -> Editor {
  Editor { sheets: Manuscript.new(Document.read(file), on) }
}

pub fn Editor.place(self) -> Place { @sheets.place_of(@caret.position) }

pub fn Editor.move(edit self, motion: Motion) { @caret = @caret.moved(@sheets, motion) }
