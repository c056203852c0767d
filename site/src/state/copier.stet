// The clipboard. It has a port of our own so that a test can have it refuse.
pub port Copier {
  write(text: Str) within forever -> copied | refused
}

pub data BrowserCopier {}

pub BrowserCopier is Copier {
  fn write(self, text: Str) -> Copier.write {
    // No page test can make the real clipboard refuse.
    claim if result == :copied { Clipboard.write(text) returned true }

    if await Clipboard.write(text) { :copied } else { :refused }
  }
}
