// The size that a label gets, unless the app measures its own.

part of tagalong

// The size of a name in a 13-pixel monospace font, with some padding. It goes by columns, as a
// terminal does, so a wide character or an emoji counts as two.
pub fn monospace_size(name: Str) -> LabelSize {
  LabelSize { width: u32.of(unicode.display_width(name) * 8 + 12) else u32.max_value(), height: 20 }
}
