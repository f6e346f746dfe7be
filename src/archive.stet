// Keeps each change as a file of its own, in a folder that several planners may share.
import io
import ./change { Change }

const longest_stem = 40

// Returns the file's name. The first free number is taken, so no earlier change is replaced.
pub fn save(folder: Path, proposal: Change) -> Text {
  claim never uses files except [io.make_folders, io.save_new]
  claim if succeeds { io.save_new returned _ }
  claim before io.save_new(_, contents) { contents == proposal.document().bytes }

  // One save makes one file.
  claim before io.save_new(_, _) { not io.save_new returned _ }

  document = proposal.document()
  io.make_folders(folder)
  var number = 0
  loop {
    number += 1
    name = "{proposal.date}-{file_stem(proposal.product_name)}-{number}.txt"
    io.save_new("{folder}/{name}", document) catch io.Error { reason: :exists, .. } { continue }
    return name
  }
}

fn file_stem(product_name: Str) -> Text {
  var spaced = ""
  for char in product_name.lower_ascii().chars {
    spaced.push_char(if char is 'a'..='z' | '0'..='9' { char } else { ' ' })
  }

  stem = spaced.trim().first_bytes(longest_stem).words().list().join("-")
  if stem.is_empty() { "product" } else { stem }
}
