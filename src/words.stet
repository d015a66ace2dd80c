// Comparing what a mechanic types, in Chinese or English.
import unicode

// Two texts have the same key if they differ only in case, spaces or full-width characters.
pub fn key(text: Str) -> Text {
  unicode.words(unicode.fold_full(unicode.nfkc(text))).join("")
}

// Whether `text` is one of `spellings`, which are separated by bars.
pub fn is_one_of(text: Str, spellings: Str) -> Bool {
  typed = key(text)
  spellings.split('|').any(spelling => key(spelling) == typed)
}

// The first of `spellings`, which is the one that messages use.
pub fn usual(spellings: Str) -> Str { spellings.cut('|').0 }

expect key(" Throttle　＋５Ｖ ") == "throttle+5v"
expect key("转把 信号") == "转把信号"
expect is_one_of("OUT", "out|输出") and is_one_of("输出", "out|输出")
expect not is_one_of("", "out|输出") and is_one_of(" ", "once|")
