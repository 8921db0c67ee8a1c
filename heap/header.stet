// An object is one word of header, then its references, and then its numbers.
//
// A header has the count of references in its low half and the count of numbers in its high half,
// so that either takes one instruction to read. Its top bit is 0. A collection overwrites the
// header with the complement of the copy's address, whose top bit is 1, and so can tell the two
// apart.

const max_fields = (1 << 31) - 1

pub type FieldCount = Int where 0 <= it <= max_fields

// How many fields of each kind an object has. The collector follows references, and never looks at
// numbers.
pub data Layout { references: FieldCount = 0, numbers: FieldCount = 0 }

// The size of an object in words, with its header.
pub fn Layout.words(self) -> Int { 1 + @references + @numbers }

pub fn encode(layout: Layout) -> u64 {
  claim decode(result) == layout
  claim reference_count(result) == layout.references and number_count(result) == layout.numbers
  claim object_words(result) == layout.words() == 1 + layout.references + layout.numbers
  claim not is_forwarding(result)

  (u64(layout.numbers) << 32) | u64(layout.references)
}

pub fn reference_count(header: u64) -> Int {
  claim result == header % (1 << 32)

  Int(header & 0xffff_ffff)
}

pub fn number_count(header: u64) -> Int {
  claim result == header / (1 << 32)

  Int(header >> 32)
}

// The size of an object in words, with its header.
pub fn object_words(header: u64) -> Int { 1 + reference_count(header) + number_count(header) }

pub fn decode(header: u64) -> Layout {
  Layout { references: reference_count(header), numbers: number_count(header) }
}

// What takes the place of a header once its object has been copied to `address`.
pub fn forwarding_to(address: u64) -> u64 {
  claim forwarded_address(result) == address
  claim if address < 1 << 63 { is_forwarding(result) }

  ~address
}

pub fn is_forwarding(first_word: u64) -> Bool { first_word >= 1 << 63 }

pub fn forwarded_address(first_word: u64) -> u64 { ~first_word }
