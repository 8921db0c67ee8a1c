// An object is one word of header, then its references, and then its numbers.
//
// A header has the count of numbers in bits 33 to 63, the count of references in bits 1 to 31, and
// a 1 in bit 0. Addresses are even, so a collection can overwrite a header with the address of the
// object's copy, and still tell the two apart.

const max_fields = (1 << 31) - 1

pub type FieldCount = Int where 0 <= it <= max_fields

// How many fields of each kind an object has. The collector follows references, and never looks at
// numbers.
pub data Layout { references: FieldCount = 0, numbers: FieldCount = 0 }

// The size of an object in words, with its header.
pub fn Layout.words(self) -> Int { 1 + @references + @numbers }

pub fn encode(layout: Layout) -> u64 {
  claim decode(result) == layout
  claim not is_forwarding(result)

  (u64(layout.numbers) << 33) | (u64(layout.references) << 1) | 1
}

pub fn decode(header: u64) -> Layout {
  Layout { references: Int((header >> 1) & max_fields), numbers: Int(header >> 33) }
}

// Whether an object's first word is the address of its copy, and no longer its header.
pub fn is_forwarding(first_word: u64) -> Bool { (first_word & 1) == 0 }
