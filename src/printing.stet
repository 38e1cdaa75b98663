// Works out a run's tickets and prints them, with a function for each kind of run. Each returns how
// many tickets were refused.

import io
import system
import ./clearing { Bill }
import ./itineraries { Issuer, Listing, NoIssuer }
import ./ledger
import ./loading { Batch }
import ./money { Currency }
import ./report
import ./settlement { Settlement, Total, sums_in, sums_of }
import ./statement { Accounts, Pair }
import ./tables { Tables }
import ./working { Cleared, Working, clear, work_out }

// Prints each ticket's working, and then the carriers' totals.
pub fn print_report(batch: Batch<NoIssuer>, known: Tables, print: fn([u8]) fails io.Error) -> Int {
  // Each ticket is worked out once, in order, with the tables that were given.
  claim before work_out(ticket, used) {
    batch.listings.get(work_out.calls.size)?.ticket == ticket and identical(used, known)
  }

  claim if succeeds { work_out.calls.size == batch.listings.size }

  // It's then shown once, under its own id: with its working, or else as refused.
  claim before report.ticket(id, shown) { is_next_settled(id, shown) }
  claim before report.refused_ticket(id, _) { is_next_refused(id, batch.listings) }
  claim if succeeds {
    shown_count() == batch.listings.size and result == refused_count()
  }

  claim report.cleared_ticket never called and report.clearing_statement never called
  claim has_no_ledger_rows()

  // The totals come last, and add up the settlements of just the tickets that weren't refused.
  claim before report.totals(by_carrier, settled, refused) {
    are_all_shown(batch.listings.size, settled, refused) and adds_up(by_carrier, settled_so_far())
  }

  claim if succeeds { report.totals.calls.size == 1 }

  var totals = Map<Text, Total>(), refused = 0
  for at, listing in batch.listings {
    invariant work_out.calls.size == at and shown_count() == at and refused == refused_count()
    invariant adds_up(totals, settled_so_far())

    work = work_out(listing.ticket, known) catch e {
      refused += 1
      print(report.refused_ticket(listing.ticket.id, e.reason))
      complain_of_refusal(batch, at, e.reason)
      continue
    }

    settlement.add_to_totals(edit totals, work.settlements)
    print(report.ticket(listing.ticket.id, work))
  }

  print(report.totals(totals, batch.listings.size - refused, refused))
  refused
}

// Prints each ticket's working and bills, the carriers' totals, and then who owes whom.
pub fn print_cleared_report(
  batch: Batch<Issuer>,
  known: Tables,
  cleared_in: Currency,
  print: fn([u8]) fails io.Error,
) -> Int {
  // It claims all that `print_report` does, with `clear` in place of `work_out`.
  claim before clear(listing, used, to) {
    batch.listings.get(clear.calls.size) == listing and identical(used, known) and to == cleared_in
  }

  claim if succeeds { clear.calls.size == batch.listings.size }
  claim before report.cleared_ticket(id, shown) { is_next_cleared(id, shown) }
  claim before report.refused_ticket(id, _) { is_next_not_cleared(id, batch.listings) }
  claim if succeeds {
    shown_count() == batch.listings.size and result == refused_count()
  }

  claim report.ticket never called and has_no_ledger_rows()
  claim before report.totals(by_carrier, settled, refused) {
    are_all_shown(batch.listings.size, settled, refused) and adds_up(by_carrier, cleared_so_far())
  }

  // The statement adds up the bills of the same tickets as the totals.
  claim before report.clearing_statement(by_pair, to) {
    to == cleared_in and shown_count() == batch.listings.size and adds_up_bills(by_pair)
  }

  claim if succeeds {
    report.totals.calls.size == 1 and report.clearing_statement.calls.size == 1
  }

  var totals = Map<Text, Total>(), accounts = Accounts(), refused = 0
  for at, listing in batch.listings {
    invariant clear.calls.size == at and shown_count() == at and refused == refused_count()
    invariant adds_up(totals, cleared_so_far())
    invariant adds_up_bills(accounts)

    cleared = clear(listing, known, cleared_in) catch e {
      refused += 1
      print(report.refused_ticket(listing.ticket.id, e.reason))
      complain_of_refusal(batch, at, e.reason)
      continue
    }

    settlement.add_to_totals(edit totals, cleared.work.settlements)
    statement.add_bills(edit accounts, cleared.billing)
    print(report.cleared_ticket(listing.ticket.id, cleared))
  }

  print(report.totals(totals, batch.listings.size - refused, refused))
  print(report.clearing_statement(accounts, cleared_in))
  refused
}

// Prints each ticket's rows of CSV. There are no totals.
pub fn print_ledger(
  batch: Batch<Issuer>,
  known: Tables,
  cleared_in: Currency,
  print: fn([u8]) fails io.Error,
) -> Int {
  // Each ticket is cleared once, in order, and then shown once, as in the report.
  claim before clear(listing, used, to) {
    batch.listings.get(clear.calls.size) == listing and identical(used, known) and to == cleared_in
  }

  claim if succeeds { clear.calls.size == batch.listings.size }
  claim before ledger.ticket(id, shown) { is_next_cleared(id, shown) }
  claim before ledger.refused_ticket(id, _, _) { is_next_not_cleared(id, batch.listings) }
  claim if succeeds {
    shown_count() == batch.listings.size and result == refused_count()
  }

  claim report.ticket never called and report.cleared_ticket never called
  claim report.refused_ticket never called
  claim report.totals never called and report.clearing_statement never called

  print(ledger.heading)

  var refused = 0
  for at, listing in batch.listings {
    invariant clear.calls.size == at and shown_count() == at and refused == refused_count()

    cleared = clear(listing, known, cleared_in) catch e {
      refused += 1
      print(ledger.refused_ticket(listing.ticket.id, listing.issuer, e.reason))
      complain_of_refusal(batch, at, e.reason)
      continue
    }

    print(ledger.ticket(listing.ticket.id, cleared))
  }

  refused
}

fn complain_of_refusal<I>(batch: Batch<I>, at: Size, reason: Str) {
  complain("{batch.file_prefix(at)}ticket {batch.listings[at].ticket.id} is refused: {reason}")
}

pub fn complain(message: Str) { Log.line("prorate: {system.unquoted_line(message)}") }

// What follows is for claims.

spec fn refused_count() -> Int {
  report.refused_ticket.calls.size + ledger.refused_ticket.calls.size
}

spec fn shown_count() -> Int {
  report.ticket.calls.size
    + report.cleared_ticket.calls.size
    + ledger.ticket.calls.size
    + refused_count()
}

spec fn has_no_ledger_rows() -> Bool {
  ledger.ticket never called and ledger.refused_ticket never called
}

spec fn are_all_shown(count: Int, settled: Int, refused: Int) -> Bool {
  shown_count() == count and refused == refused_count() and settled == count - refused
}

spec fn is_next_settled(id: Str, shown: Working) -> Bool {
  shown_count() + 1 == work_out.calls.size
    and last work_out(ticket, _) returned work
    and id == ticket.id
    and shown == work
}

spec fn is_next_refused(id: Str, listings: [Listing<NoIssuer>]) -> Bool {
  shown_count() + 1 == work_out.calls.size
    and not (last work_out returned _)
    and listings.get(shown_count())?.ticket.id == id
}

spec fn is_next_cleared(id: Str, shown: Cleared) -> Bool {
  shown_count() + 1 == clear.calls.size
    and last clear(listing, _, _) returned cleared
    and id == listing.ticket.id
    and shown == cleared
}

spec fn is_next_not_cleared(id: Str, listings: [Listing<Issuer>]) -> Bool {
  shown_count() + 1 == clear.calls.size
    and not (last clear returned _)
    and listings.get(shown_count())?.ticket.id == id
}

spec fn adds_up(totals: Map<Text, Total>, settlements: [Settlement]) -> Bool {
  every code: Text { sums_in(totals, code) == sums_of(settlements, code) }
}

spec fn settled_so_far() -> [Settlement] {
  work_out.calls.flat_map(call => if call.result is some(work) { work.settlements } else { [] })
}

spec fn cleared_so_far() -> [Settlement] {
  clear.calls.flat_map(call => if call.result is some(done) { done.work.settlements } else { [] })
}

spec fn adds_up_bills(accounts: Accounts) -> Bool {
  every pair: Pair {
    statement.sums_in(accounts, pair) == statement.sums_of(billed_so_far(pair))
  }
}

spec fn billed_so_far(pair: Pair) -> [Bill] {
  clear.calls.flat_map(call => {
    if call.result is some(done) {
      statement.between(pair, done.billing.issuer, done.billing.bills)
    } else {
      []
    }
  })
}
