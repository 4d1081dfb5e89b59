// The kinds of punctuation that matter in splitting a text into words, and in finding words in it.

// A straight quotation mark looks the same whether it opens or closes.
pub fn is_straight(c: Char) -> Bool { c is '"' | '\'' }

pub fn only_opens(c: Char) -> Bool {
  c is '(' | '[' | '{' | '“' | '‘' | '„' | '‚' | '«' | '‹' | '¿' | '¡'
}

pub fn only_closes(c: Char) -> Bool {
  c is '.' | ',' | ';' | ':' | '!' | '?' | ')' | ']' | '}' | '”' | '’' | '»' | '›'
}

pub fn can_open(c: Char) -> Bool { only_opens(c) or is_straight(c) }

pub fn can_close(c: Char) -> Bool { only_closes(c) or is_straight(c) }

// Any of these may be at either end of a word, since languages and typists face them different
// ways. The reversed and the corner quotation marks come off a word too, but count as neither
// opening nor closing.
pub fn is_mark(c: Char) -> Bool {
  can_open(c) or can_close(c) or c is '\u{201b}' | '\u{201f}' | '「'..='』'
}

// Pasted text has ’ where typed text has ', and the chamber hears no difference.
pub fn is_apostrophe(c: Char) -> Bool { c is '\'' | '’' }

pub fn with_plain_apostrophes(text: Str) -> Text { text.replace("’", "'") }

// An apostrophe may really be closing a quotation that one of these opened.
pub fn is_single_quotation_mark(c: Char) -> Bool { is_apostrophe(c) or c is '‘' | '‚' }

// In quoted words, only the spaces beside one of these show which way it faces. That goes for ’
// too, since it may stand for a straight mark.
pub fn is_faced_by_spacing(c: Char) -> Bool { is_straight(c) or is_apostrophe(c) }
