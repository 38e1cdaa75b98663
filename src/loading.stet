// Reads a run's files from the disk, and says which one is wrong.

import cli
import csv
import io
import ./itineraries { Listing, Reader }
import ./sheet { BadLine }
import ./tables { Tables }

// Why the run stops before anything is settled.
pub data BadInput { message: Text }

// `name` is the file's name in messages.
fn load<T: Owned>(path: Path, name: Str, read: fn(Str) -> T fails BadLine) -> T {
  text = io.read_text(path) catch e { fail BadInput { message: "{name}: {e.reason}" } }
  read(text) catch e {
    fail BadInput { message: "{name}: line {e.line}: {e.message}" }
  }
}

fn load_table<T: Owned>(folder: cli.File, file: Str, read: fn(Str) -> T fails BadLine) -> T {
  load("{folder.path()}/{file}", "{folder.text().trim_suffix("/")}/{file}", read)
}

pub fn load_tables(folder: cli.File) -> Tables {
  claim if succeeds {
    tables.are_airports_listed(result.agreements, result.weights)
      and tables.are_airports_listed(result.minimums, result.weights)
  }

  currencies = load_table(folder, "currencies.csv", text => tables.read_currencies(text))
  carriers = load_table(folder, "carriers.csv", text => tables.read_carriers(text, currencies))
  weights = load_table(folder, "weights.csv", text => tables.read_weights(text))
  agreements = load_table(
    folder,
    "agreements.csv",
    text => tables.read_terms(text, currencies, carriers, weights),
  )
  minimums = load_table(
    folder,
    "minimums.csv",
    text => tables.read_terms(text, currencies, carriers, weights),
  )
  Tables { currencies, carriers, weights, agreements, minimums }
}

// All of a run's tickets, in order, and the files that they came from.
pub type Batch<I> { pub readonly listings: List<Listing<I>>, sources: List<Source> }

// An itineraries file. Among the run's tickets, its own follow the previous file's and stop before
// `end`.
data Source { name: Text, end: Int }

// `I` says whether the tickets are read with their issuers, as in `Listing`.
pub fn load_tickets<I: csv.Csv + Owned + Copy + Equal>(files: [cli.File]) -> Batch<I> {
  // Each file is read once, in order, and the run has just their tickets.
  claim before io.read_text(path, _) { identical(path, files[io.read_text.calls.size].path()) }
  claim before Reader.read_tickets(_, text) {
    last io.read_text returned contents and text == contents
  }

  claim if succeeds {
    Reader.read_tickets.calls.size == files.size and result.listings == read_so_far<I>()
  }

  // No ticket is there twice, even from two files.
  claim if succeeds { itineraries.has_no_repeats(result.listings) }

  var reader = Reader(), listings = List<Listing<I>>(), sources = List<Source>()
  for at, file in files {
    invariant io.read_text.calls.size == at and Reader.read_tickets.calls.size == at
    invariant listings == read_so_far<I>()
    invariant every listing in listings { reader.seen.has(itineraries.key_of(listing)) }

    listings.append(load(file.path(), file.text(), text => reader.read_tickets<I>(text)))
    sources.push(Source { name: file.text(), end: listings.size })
  }

  Batch { listings, sources }
}

spec fn read_so_far<I: csv.Csv + Owned + Copy>() -> [Listing<I>] {
  Reader.read_tickets<I>.calls.flat_map(call => call.result else [])
}

// What comes first in a message about the ticket at this position: its file, if there are several.
pub fn Batch.file_prefix(self, at: Int) -> Text {
  if @sources.size == 1 { return "" }
  own = @sources[@sources.partition_point(source => source.end <= at)]
  "{own.name}: "
}
