// The kinds of file that can be loaded. The button that she pressed says which one a file is.
import ./columns { Field }
import ./holdings
import ./movements { Sort }
import ./pairs
import ./sheet { Sheet }

pub type FileKind = statement | movements(Sort) | pairs

pub fn FileKind.fields(self) -> List<Field> {
  match self {
    :statement => holdings.shape.fields
    :movements(sort) => sort.shape().fields
    :pairs => pairs.fields
  }
}

// `currency` is the fund's.
pub fn FileKind.sheet(self, text: Str, currency: Str) -> Sheet {
  match self {
    :statement => Sheet(text, holdings.shape, currency)
    :movements(sort) => Sheet(text, sort.shape(), currency)
    :pairs => pairs.sheet_of(text)
  }
}
