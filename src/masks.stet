// Puts masks in place of the words that mustn't be shown.
import ./letters { Letters, Span, mask }

pub trait Maskable {
  appear_in(self, text: Str) -> Bool
  spans_in(self, text: Letters) -> List<Span>
}

// Returns the text with a mask in place of each word that's found in it.
pub fn Maskable.mask(self, text: Str) -> Text {
  claim not @appear_in(result)
  claim if not @appear_in(text) { result == text }

  // Masking one name can bring the pieces of another together. Each round removes some letters.
  var masked: Text = text
  while @appear_in(masked) { masked = with_masks(masked, @spans_in(Letters.of(masked))) }
  masked
}

fn with_masks(text: Str, spans: [Span]) -> Text {
  var masked = "", done: Size = 0
  for span in spans.sorted_by(each_span => each_span.start) {
    if span.start >= done { masked.add("{text[done..span.start]}{mask}") }
    done = max(done, span.end)
  }

  masked + text[done..]
}
