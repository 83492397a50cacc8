import ./book { Book }

// Reads a book of one file, whose lines may be separated by semicolons.
pub fn book_of(text: Str) -> Book {
  var read = Book.new()
  read.add_file("book", text.replace(";", "\n"))
  read
}
