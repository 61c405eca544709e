// Writes results as spreadsheets. Each row names its site, so that several sites' sheets can be
// stacked.
import csv
import ./ranges { Range }
import ./survey { NightTotal, Observed, Richness }

pub fn curve(site: Str, found: Richness) -> csv.Writer {
  points = found.curve
  sheet_of([:words], points.size, row => {
    row.column("site", _ => site)
    row.column("night", at => "{points[at].night}")
    row.column("nights", at => "{at + 1}")
    row.column("trap_nights", at => "{points[at].trap_nights}")
    row.column("individuals", at => "{points[at].individuals}")
    row.column("species", at => "{points[at].species}")
  })
}

pub fn estimate(site: Str, range: Range, found: Richness) -> csv.Writer {
  sheet_of([:words], 1, row => {
    row.column("site", _ => site)
    row.column("from", _ => or_blank(range.from))
    row.column("to", _ => or_blank(range.to))
    row.column("nights", _ => "{found.nights}")
    row.column("trap_nights", _ => "{found.trap_nights}")
    row.column("individuals", _ => "{found.individuals}")
    row.column("observed_species", _ => "{found.observed_species}")
    row.column("singletons", _ => "{found.singletons}")
    row.column("doubletons", _ => "{found.doubletons}")
    row.column("chao1", _ => or_blank(found.chao1?.estimate))
    row.column("lower_95", _ => or_blank(found.chao1?.lower_95))
    row.column("upper_95", _ => or_blank(found.chao1?.upper_95))
    row.column("excluded", _ => "{found.excluded}")
  })
}

pub fn species(site: Str, items: [Observed]) -> csv.Writer {
  sheet_of([:words, :words], items.size, row => {
    row.column("site", _ => site)
    row.column("species", at => items[at].species)
    row.column("individuals", at => "{items[at].individuals}")
    row.column("nights", at => "{items[at].nights}")
    row.column("first_night", at => "{items[at].first_night}")
    row.column("last_night", at => "{items[at].last_night}")
  })
}

pub fn nights(site: Str, totals: [NightTotal]) -> csv.Writer {
  sheet_of([:words], totals.size, row => {
    row.column("site", _ => site)
    row.column("night", at => "{totals[at].night}")
    row.column("traps", at => "{totals[at].traps}")
    row.column("individuals", at => "{totals[at].individuals}")
    row.column("species", at => "{totals[at].species}")
    row.column("per_trap", at => "{totals[at].per_trap()}")
    row.column("excluded", at => "{totals[at].excluded}")
  })
}

// A missing value is an empty cell, which a spreadsheet leaves out of an average, unlike a 0.
fn or_blank<T: Shown>(value: T?) -> Text {
  if value is some(shown) { "{shown}" } else { "" }
}

// The cells of the row for the item at `at`, or the headings if that's none.
type Row { at: Size?, cells: List<Text> = [] }

fn Row.column(edit self, heading: Str, cell_at: fn(Size) -> Text) {
  @cells.push(if @at is some(at) { cell_at(at) } else { heading })
}

// Calls `columns` for the headings, and then for each item, so that the two always line up.
// `formats` are those of the first columns.
fn sheet_of(
  take formats: List<csv.ColumnFormat>,
  items: Size,
  columns: fn(edit Row),
) -> csv.Writer {
  var sheet = csv.Writer.for_people(',', formats), row = Row { at: none }
  columns(edit row)
  sheet.write_row(row.cells)
  for at in 0..items {
    row.at = at
    row.cells.clear()
    columns(edit row)
    sheet.write_row(row.cells)
  }

  sheet
}
