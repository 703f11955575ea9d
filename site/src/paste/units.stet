// The words that name a scale. They're given in lower case.
import ../rules/amounts { Scale }
import ./currencies

pub table scale_named(word: Str) -> Scale? {
  "thousands" or "thousand" or "000" or "000s" or "1,000" or "1,000s" => :thousands
  "keur" or "teur" or "ksek" or "kusd" => :thousands
  "millions" or "million" or "m" or "mn" or "mm" or "meur" or "msek" or "musd" => :millions
  "billions" or "billion" or "bn"      => :billions
  else                                 => none
}

// Whether a word names a scale or a currency.
pub fn is_unit(word: Str) -> Bool { scale_named(word) is not none or currencies.is_word(word) }
