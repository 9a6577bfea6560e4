// Tells from a column's name what it holds.
import ./cells { Unit, parse_unit }

// These go from the best name for the memory in use to the worst.
pub type MemoryFit = memory | something_used | size | bound | unknown | other_memory | other

const memory_parts: List<Text> = ["mem", "heap", "rss"]
const bound_parts: List<Text> = ["max", "total", "commit", "capacity", "peak", "reserved"]

const other_parts: List<Text> = [
  "free", "avail", "limit", "request", "%", "percent", "pct", "cpu", "swap", "disk", "nonheap",
  "non_heap", "non-heap",
]

// These have to be whole words, since they're also in "unused", "memcached" and "affinity".
const in_use_words: List<Text> = ["used", "inuse", "use", "rss"]
const cache_words: List<Text> = ["cache", "cached"]
const initial_words: List<Text> = ["init", "initial"]

pub fn fit_as_memory(name: Str) -> MemoryFit {
  (is_memory, is_in_use) = (mentions(name, memory_parts), has_word(name, in_use_words))
  is_spare = mentions(name, ["unused", "idle", "remain"]) or has_word(name, cache_words)
  if mentions(name, other_parts) or (is_spare and not is_in_use) {
    return if is_memory { :other_memory } else { :other }
  }

  if not (is_memory or is_in_use or mentions(name, ["used", "usage"])) { return :unknown }
  if mentions(name, bound_parts) or has_word(name, initial_words) { return :bound }
  if mentions(name, ["size"]) and not is_in_use { return :size }
  if is_memory and not is_spare { :memory } else { :something_used }
}

const request_parts: List<Text> = ["req", "rps", "qps", "hits", "calls", "traffic"]

const other_measures: List<Text> = [
  "error", "errors", "failed", "latency", "duration", "time", "ms", "bytes", "size", "cache", "cpu",
  "mem", "memory", "heap", "rss", "freq", "frequency",
]

pub fn names_requests(name: Str) -> Bool {
  mentions(name, request_parts) and not has_word(name, other_measures)
}

pub fn is_a_rate(name: Str) -> Bool {
  words = words_of(name)
  words.has("rps") or words.has("qps") or words is [.., "sec" | "second"] or name.ends_with("/s")
}

// A letter by itself, as in k8s, only counts if it's in brackets.
pub fn unit_in(name: Str) -> Unit? {
  words = words_of(name).filter(word => word.size > 1 or mentions(name, ["({word})", "[{word}]"]))
  words.filter_map(word => parse_unit(word)).first()
}

fn mentions(name: Str, parts: [Text]) -> Bool {
  parts.any(part => name.lower_ascii().contains(part))
}

fn has_word(name: Str, words: [Text]) -> Bool { words_of(name).any(word => words.has(word)) }

// Gives the words of a name such as heap_used, heapUsedMB or "RSS (KiB)", in lower case.
pub fn words_of(name: Str) -> List<Text> {
  var spaced = List<u8>()
  letters = name.replace("iB", "ib").replace("kB", "kb")
  for i, byte in letters.bytes {
    if i > 0 and byte is 'A'..='Z' and letters[i - 1] is 'a'..='z' { spaced.push(' ') }
    spaced.push(if byte is 'a'..='z' | 'A'..='Z' | 128..=255 { byte } else { ' ' })
  }

  spaced.utf8_lossy().words().list().map(word => word.lower_ascii())
}

expect words_of("heapUsedMB") == ["heap", "used", "mb"]
expect words_of("VmRSS_2 (KiB)") == ["vm", "rss", "kib"]
