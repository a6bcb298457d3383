// Packs the words of a small display into one array, then adds more as an update would, and draws
// where each word is. The terminator is $ and the padding is a dot, so that both can be seen.
import seqpool { Pool, Sequence }

fn add_and_draw(title: Str, edit pool: Pool<u8>, words: [Sequence<u8>]) {
  before = pool.items.size
  locations = pool.add(words)
  given = words.sum(word => word.items.size + Int(word.terminator is not none))
  Console.print("{title}: {given} bytes took {pool.items.size - before}")

  Console.print("    {pool.items.utf8_lossy()}")
  for i, location in locations {
    offset = "{location.offset}".pad_start(3)
    Console.print("{offset} {" ".repeat(location.offset)}{words[i].items.utf8_lossy()}")
  }
}

fn main() {
  var pool = Pool<u8>.new(padding: '.')

  labels = ["restart", "start", "target", "get", "reset", "setup", "update"]
  add_and_draw("Labels", edit pool, labels.map(word => Sequence { items: word.bytes }))

  messages = ["date", "unlocked", "locked"]
  strings = messages.map(word => Sequence<u8> { items: word.bytes, terminator: '$' })
  add_and_draw("Terminated messages", edit pool, strings)

  codes = ["rest", "lock", "E01"].map(word => Sequence { items: word.bytes, alignment: 4 })
  add_and_draw("Codes at multiples of 4", edit pool, codes)
}
