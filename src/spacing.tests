// Lets a test read a screen or a document without counting its spaces.

// Returns the words on one line, with one space between them.
pub fn squeezed(text: Str) -> Text { text.words().list().join(" ") }

pub fn squeezed_lines(text: Str) -> List<Text> { text.lines().map(line => squeezed(line)) }

// Leaves out the sides of a dialog's box, so that a sentence reads on from one line to the next.
pub fn dialog_words(screen: Str) -> Text { squeezed(screen.replace("│", " ")) }
