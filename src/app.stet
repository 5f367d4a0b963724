// The state of the interface around the editor.
import ./desk { Scroll }
import ./document { Document, Range }
import ./editor { Editor }
import ./notice { Notice }

// What the keys do at the moment.
pub type Mode =
  | writing
  | editing_guide(Range)
  | editing_title
  | editing_author
  | choosing_paper
  | reading_help
  | confirming_quit
  | confirming_overwrite

pub data App {
  name: Text,
  editor: Editor,
  // What the file held when it was last read or saved, which is none if it was missing.
  on_disk: Frozen<List<u8>?>,
  // The version of the text that the file holds, which is none after a save that failed.
  saved_version: Int? = 0,
  mode: Mode = :writing,
  // Whether the last key was a CR, so that an LF would be part of the same Enter.
  follows_cr: Bool = false,
  typed_reading: Text = "",
  typed_title: Text = "",
  typed_author: Text = "",
  // This is shown until the next key.
  notice: Notice? = none,
  scroll: Scroll = Scroll {},
}

pub fn App.is_modified(self) -> Bool { @editor.version != @saved_version }

pub fn App.unsaved(self) -> Frozen<Document>? {
  if @is_modified() { @editor.manuscript.document } else { none }
}

pub fn App.unsaved_version(self) -> Int? {
  if @is_modified() { @editor.version } else { none }
}
