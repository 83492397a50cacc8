import ./book { Book }
import ./dilution { Dilution }
import ./model { Shop, made, names }
import ./names as naming { Name }
import ./plan { Plan }
import ./quantities { read_amount }

// Returns the text of a file. A test may write a bar for a line break, since a bar means nothing in
// a book.
pub fn file_text(text: Str) -> Text { text.replace("|", "\n") }

// Reads a book of one file.
pub fn book_of(text: Str) -> Book {
  var read = Book.new()
  read.add_file("book", file_text(text))
  read
}

// Reads a generated shop's files, and plans its blend, with the room for more of one thing.
pub fn plan_of(shop: Shop, oil: Int) -> Plan {
  var read = Book.new()
  for number, text in shop.files() { read.add_file("file{number}", text) }
  batch = read_amount(shop.batch_in_grams()) else panic("it's positive")
  product: Name? = if shop.is_for_balm { Name("balm") } else { none }
  diluted = shop.dilution.map(each => Dilution {
    strength: read_amount(model.written(each.strength, 6)) else panic("it's positive"),
    carrier: Name(names[each.carrier]),
  })

  Plan(
    read.for_product(product),
    Name(names[made]),
    batch,
    Name(names[oil]),
    diluted,
    shop.needs_every_line,
  )
}
