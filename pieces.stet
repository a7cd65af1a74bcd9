// Finds the characters that could write the beginning of a key.
//
// A *piece* is the part of a key that one letter writes. Thousands of rules may have the same one,
// so this looks up the key's beginnings, and doesn't go through the rules.

import ./rules { shape_end }

pub type Pieces {
  // The letters that can write each piece, and the marks that they can have when they do.
  writers: Map<List<u8>, Map<Char, Set<Char?>>>,
  // The different sizes that pieces have.
  sizes: List<Size>,
}
  claim every piece, _ in @writers { @sizes.has(piece.size) and is_whole(piece) }

pub fn Pieces.new() -> Pieces { Pieces { writers: Map(), sizes: [] } }

// Records that a letter can write this piece when it has one of these marks.
pub fn Pieces.add(edit self, piece: [u8], letter: Char, marks: [Char?]) {
  proved require is_whole(piece)

  claim every mark in marks { @has(piece, letter, mark) }
  claim every other: List<u8> {
    every char: Char {
      every mark: Char? {
        if (old self).has(other, char, mark) { @has(other, char, mark) }
      }
    }
  }

  @sizes.push_unique(piece.size)
  @writers.get_or_insert(piece, Map()).get_or_insert(letter, Set()).extend(marks)
}

// Adds the letters that a word with this key might begin with.
pub fn Pieces.add_first_letters(self, edit chars: List<Char>, key: [u8]) {
  claim every char: Char {
    chars.has(char) == ((old chars).has(char) or @may_begin(key, char))
  }

  for at, size in @sizes {
    invariant every char: Char {
      chars.has(char)
        == ((old chars).has(char) or any done in @sizes[..at] { @begins(key, done, char) })
    }

    letters = @writers_of(key, size) else continue
    chars.append(letters.keys())
  }
}

// Adds the characters that might come next in a word with this key, if it begins with this letter
// and mark.
pub fn Pieces.add_followers(self, edit chars: List<Char>, key: [u8], letter: Char, mark: Char?) {
  claim every char: Char {
    if @may_follow(key, letter, mark, char) { chars.has(char) }
  }

  for at, size in @sizes {
    invariant every char: Char {
      if any done in @sizes[..at] { @follows(key, done, letter, mark, char) } { chars.has(char) }
    }

    letters = @writers_of(key, size) else continue
    marks = letters.get(letter) else continue
    if mark is none { chars.append(marks.filter_map(each => each)) }
    if marks.has(mark) { @add_first_letters(edit chars, key[size..]) }
  }
}

// Returns the writers of a key's first `size` bytes.
fn Pieces.writers_of(self, key: [u8], size: Size) -> read Map<Char, Set<Char?>>? {
  if size > key.size or not is_whole(key[..size]) { return none }
  @writers.get(key[..size])
}

// Says whether these bytes end where a shape does.
pub fn is_whole(piece: [u8]) -> Bool { piece.size == 0 or piece[piece.size - 1] == shape_end }

pub spec fn Pieces.has(self, piece: [u8], letter: Char, mark: Char?) -> Bool {
  @writers.get(piece) is some(letters) and letters.get(letter) is some(marks) and marks.has(mark)
}

pub spec fn Pieces.may_begin(self, key: [u8], letter: Char) -> Bool {
  any size in @sizes { @begins(key, size, letter) }
}

// The letter can write the key's first `size` bytes.
spec fn Pieces.begins(self, key: [u8], size: Size, letter: Char) -> Bool {
  size <= key.size and @writers.get(key[..size]) is some(letters) and letters.has(letter)
}

pub spec fn Pieces.may_follow(self, key: [u8], letter: Char, mark: Char?, char: Char) -> Bool {
  any size in @sizes { @follows(key, size, letter, mark, char) }
}

// The letter can write the key's first `size` bytes, and `char` is its mark or begins the rest.
spec fn Pieces.follows(self, key: [u8], size: Size, letter: Char, mark: Char?, char: Char) -> Bool {
  size <= key.size
    and ((mark is none and @has(key[..size], letter, char))
      or (@has(key[..size], letter, mark) and @may_begin(key[size..], char)))
}

// Each piece that a key begins with is looked up.
pub proof fn piece_is_found(pieces: Pieces, key: [u8], piece: [u8], letter: Char, mark: Char?) {
  require pieces.has(piece, letter, mark) and piece.is_prefix_of(key)

  claim pieces.may_begin(key, letter)
  claim if mark is some(char) { pieces.may_follow(key, letter, none, char) }
  claim every char: Char {
    if pieces.may_begin(key[piece.size..], char) { pieces.may_follow(key, letter, mark, char) }
  }
}
