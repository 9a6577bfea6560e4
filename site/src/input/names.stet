// Takes apart the names in a heading.

// Gives the words of a name such as heap_used, heapUsedMB or "RSS (KiB)", in lower case.
pub fn words_of(name: Str) -> List<Text> {
  var spaced = List<u8>()
  letters = name.replace("iB", "ib").replace("kB", "kb")
  for i, byte in letters.bytes {
    if i > 0 and byte is 'A'..='Z' and letters[i - 1] is 'a'..='z' { spaced.push(' ') }
    spaced.push(if byte is 'a'..='z' | 'A'..='Z' | 128..=255 { byte } else { ' ' })
  }

  spaced.utf8_lossy().words().list().map(word => word.lower_ascii())
}

expect words_of("heapUsedMB") == ["heap", "used", "mb"]
expect words_of("VmRSS_2 (KiB)") == ["vm", "rss", "kib"]
