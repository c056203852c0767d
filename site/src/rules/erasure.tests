import ../music/notation { written }

fn warning(how: Erasure, text: Str) -> Text { loss(how, written(text)) }

test warning {
  :clear, "4/4 r:4"            => "Its 1 stamp would be lost."
  :clear, "4/4 (C) (G+4)"      => "Its 2 chords would be lost."
  :clear, "4/4 (C) C4:4 E4:4!" => "Its 2 stamps and 1 chord would be lost, glue and all."
  :restore, "4/4 C4:4"         => "Your changes to this tune would be lost."
}
