// What it means for a plan to be right. Only claims use this.
part of plan

// Whether a sheet's lines are those of the blend's formula, in order, and then any carrier.
spec fn are_lines_of(book: Book, blend: Name, carrier: Name?, lines: [Name]) -> Bool {
  book.entries.get(blend.key)?.makeup is some(:formula(ingredients))
    and lines.size == ingredients.size + (if carrier is none { 0 } else { 1 })
    and (every i in 0..ingredients.size { is_name_for(book, ingredients[i].name, lines[i]) })
    and if carrier is some(rest) { lines.last() is some(last) and is_name_for(book, rest, last) }
}

// What each line of a blend's formula weighs.
spec fn exact_masses(book: Book, blend: Name) -> [Int] {
  some(:formula(ingredients)) = book.entries.get(blend.key)?.makeup else return []
  ingredients.map(line => exact_mass(book, line))
}

// The blend's sheet on the book's scale, before any line is raised.
spec fn rounded_sheet(book: Book, blend: Name, batch: Amount, dilution: Dilution?) -> Sheet? {
  Sheet.weigh(exact_masses(book, blend), batch, try book.resolution, dilution?.strength)
}

// Whether the lines that are marked are just those that don't weigh what rounding gave them.
spec fn marks_each_change(printed: Sheet, rounded: Sheet) -> Bool {
  printed.weights.size == rounded.weights.size and every line, mark in printed.marks {
    (mark == :unmarked) == (printed.weights[line] == rounded.weights[line])
  }
}

spec fn sheet_lacks_data(book: Book, blend: Name, carrier: Name?) -> Bool {
  lacks_data(book, blend.key) or (carrier is some(rest) and lacks_data(book, rest.key))
}

// Whether the lines lack data just when the sheet does, and reach all that's in the blend.
spec fn have_all_of(book: Book, blend: Name, carrier: Name?, lines: [Name]) -> Bool {
  sheet_lacks_data(book, blend, carrier) == (any line in lines { lacks_data(book, line.key) })
    and every key, _ in book.entries {
      if reaches(book, blend.key, key) and key != blend.key {
        any line in lines { reaches(book, line.key, key) }
      }
    }
}

// A trace starts from the sheet's lines, and not from the blend, but that loses nothing.
proof fn lines_have_all(book: Book, blend: Name, carrier: Name?, lines: [Name]) {
  require are_lines_of(book, blend, carrier, lines)
  claim have_all_of(book, blend, carrier, lines)

  meaning.lacks_data_by_parts(book, blend.key)
  prove every key, _ in book.entries {
    if reaches(book, blend.key, key) and key != blend.key {
      any line in lines { reaches(book, line.key, key) }
    }
  } by {
    meaning.reached_by_part(book, blend.key, key)
  }
}
