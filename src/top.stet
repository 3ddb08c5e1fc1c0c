// What each input may have before its records, and why one is refused for that.
import ./checker { BadQuote }
import ./header { Digest, Header }
import ./origin { Origin }
import ./quotes { Format }

pub type Top =
  | nothing  // A mark is part of the first record.
  | no_mark  // It would be part of the first key too, so it's refused.
  | mark
  | names(Digest, Format)  // Any mark, and a header with this digest.

// What later inputs have, if they're tables like the one that has this header.
pub fn Top.like(first: Header, format: Format) -> Top {
  if first.digest(format) is some(digest) { :names(digest, format) } else { :mark }
}

// Takes it from the start of an input that has just been opened.
pub fn Top.skip(self, edit origin: Origin) {
  if self is :nothing { return }

  // Leaving it out of the first key would change the orders that seeds have given.
  if header.skip_mark(edit origin) and self is :no_mark { fail BadTop.mark_in_key }
  :names(wanted, format) = self else return
  if origin.is_at_end() { return }

  found = header.skip_names(edit origin, format) catch BadQuote(bad) { fail BadTop.bad_quote(bad) }
  if found != wanted { fail BadTop.other_names }
}

// Why the input that was opened last is refused.
pub type BadTop = mark_in_key | bad_quote(BadQuote) | other_names

pub BadTop is Shown {
  fn text(self) -> LogLine {
    harm: Literal = "would part the first record from its group"
    remedy: Literal = "to remove it, pass the input through `tail -c +4`"
    match self {
      :mark_in_key => "the input begins with a byte-order mark, which {harm} ({remedy})"
      :bad_quote(bad) => bad.text()
      :other_names => "its header doesn't name the same columns as the first, in that order"
    }
  }
}
