// Recognizes labels that say nothing but a wire's color.
import unicode
import ./words

// Longer words come before the words that they contain.
const color_words = """
  black white red green blue yellow orange brown purple violet pink gray grey silver gold tan
  cyan magenta beige blk wht grn blu yel ylw org brn pur pnk gry
  黑 白 红 紅 绿 綠 蓝 藍 兰 黄 黃 橙 橘 棕 褐 咖啡 紫 粉 灰 青 银 銀 金 米 透明
  """

// These only describe a color, or the wire that has it.
const filler_words = """
  light dark striped stripe thick thin wires wire cable lead plug with and color colour
  色 线 線 浅 淺 深 粗 细 細 条纹 条 相间 插头 天 大 双 雙 的 电 電 导 導
  """

// Whether `label` is only colors, as "red", "Yellow/green wire" and "红色线" are.
pub fn is_only_color(label: Str) -> Bool {
  // These end in "red", so they have to go before the colors do.
  typed = without(words.key(label), "colored coloured")
  rest = without(typed, color_words)
  rest != typed
    and not without(rest, filler_words).chars.any(c => unicode.is_letter(c) or unicode.is_digit(c))
}

fn without(text: Str, unwanted: Str) -> Text {
  var rest = copy text
  for word in unwanted.words() { rest = rest.replace(word, "") }
  rest
}

test "a color is recognized however it's written" {
  expect is_only_color(
    each("red", "RED wire", "yellow/green", "dark blue", "红", "红色线", "粗黄线")
  )
}

test "any color is recognized in any of the usual phrases" {
  color = each(
    "red",
    "grey",
    "cyan",
    "magenta",
    "beige",
    "red/black",
    "红",
    "黄绿",
    "天蓝",
    "大红",
    "米白",
    "透明",
  )
  phrase = each(
    "#",
    "# color",
    "colour: #",
    "#-colored wire",
    "# coloured",
    "#色的线",
    "#双色线",
    "#色电线",
    "#色導線",
    "#条",
  )
  expect is_only_color(phrase.replace("#", color))
}

test "a label that also says what the wire does isn't just a color" {
  expect not is_only_color(each("phase yellow", "霍尔黄", "light", "stand", "red 5V", "+", "地线"))
  expect not is_only_color(each("BK", "蓝牙", "大灯", "天线", "电线", "红外", "colored"))
}
